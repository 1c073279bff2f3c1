// All that keeps the villages' names apart. It takes two tests:
// - A new name can't have another village's plain form, which is how spellings are compared.
// - Saved data may have such a pair, from before that rule, and still has to open. So every saved
//   name only needs its own `unicode.name_key`, where apostrophes and invisible characters count.
part of state

// Whether a village may be given this name. Either test can refuse one that the other allows.
pub fn State.is_free_village_name(self, name: Str, for_id: Str) -> Bool {
  has_same_key =
    @villages.find(it => it.name, unicode.name_key(name)) is some((id, _)) and id != for_id
  has_same_plain_form = @villages.all()
    .to_list()
    .any(((id, other)) => { id != for_id and plain_form(other.name) == plain_form(name) })

  not has_same_key and not has_same_plain_form
}

// ## New names

fn new_village_names_differ(before: State, after: State) -> Bool {
  after.villages.all_new_values(
    before.villages,
    village => plain_form(village.name),
    name => after.villages.all().values().count(village => plain_form(village.name) == name) <= 1,
  )
}

// ## Every saved name

// This is inline so that its proof can follow the loop in `villages.move`.
inline fn saved_village_names_differ(before: State, after: State) -> Bool {
  after.villages.all_new_values(
    before.villages,
    village => unicode.name_key(village.name),
    name => after.villages.count_by(it => it.name, name) <= 1,
  )
}

pub data VillageIndexes { name: store.Index<Text> }

pub VillageIndexes is store.Indexes<Text, Village> {
  fn add_keys(edit self, _id: Text, village: Village) {
    @name.add_unique(unicode.name_key(village.name))
  }
}
