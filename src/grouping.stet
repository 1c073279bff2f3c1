// How an editor has grouped the spellings of one meaning. It's kept apart from the answers, and
// only says how to count them. Every text here is a plain form (share/words.stet).

pub type Filing = under(Text) | set_aside

// A spelling that has no filing is a word by itself.
pub data Grouping { filings: Map<Text, Filing> = Map() }

// Returns the word that a spelling counts as, or none if it's set aside.
pub fn Grouping.word_for(self, form: Text) -> Text? {
  // Most claims are stated in terms of this, so they'd agree with a mistake in it.
  claim if not @filings.has(form) { result == form }
  claim (result is none) == (@filings.get(form) is some(:set_aside))

  match @filings.get(form) {
    some(:under(word)) => word
    some(:set_aside) => none
    none => form
  }
}

// Whether each group is named after a spelling that counts as itself. Otherwise some of a group's
// answers would be counted under its name, while those with that very spelling went elsewhere.
pub fn Grouping.is_whole(self) -> Bool {
  claim result == every form: Text {
    if @word_for(form) is some(word) { @word_for(word) == word }
  }

  @filings.all((_, filing) => if filing is :under(word) { @word_for(word) == word } else { true })
}

// The other spellings in the group that's named after `head`.
pub fn Grouping.followers_of(self, head: Text) -> List<Text> {
  claim every form: Text {
    result.has(form) == (form != head and @word_for(form) == head)
  }

  var followers = List<Text>()
  for form, filing in @filings {
    if filing is :under(word) and word == head and form != head { followers.push(form) }
  }

  followers.sorted()
}

// Makes these spellings count as `word`, or sets them aside if that's none. Whatever was grouped
// under one of them goes with it, so that a group is never torn in two.
pub fn Grouping.file(edit self, forms: [Text], word: Text?) {
  claim every form in forms { @word_for(form) == word }
  claim every form: Text {
    if not forms.has(form) {
      was = (old self).word_for(form)
      @word_for(form) == if was is some(head) and forms.has(head) { word } else { was }
    }
  }

  followers = @filings.keys().filter(form => @word_for(form) is some(head) and forms.has(head))
  filing: Filing = if word is some(head) { :under(head) } else { :set_aside }
  moving = followers + forms
  for done, moved in moving {
    invariant every form: Text {
      @filings.get(form)
        == if moving[..done].has(form) { some(filing) } else { (old @filings).get(form) }
    }

    @filings[moved] = filing
  }
}

// Makes each of these spellings count as itself. Whatever is grouped under one of them stays there.
pub fn Grouping.separate(edit self, forms: [Text]) {
  claim every form in forms { @word_for(form) == form }
  claim every form: Text {
    forms.has(form) or @word_for(form) == (old self).word_for(form)
  }

  @filings.retain((form, _) => not forms.has(form))
}

test "a group follows its head to another word, or aside" {
  var grouping = Grouping {}
  grouping.file(["giat", "giât"], "giât")
  destination: Text? = each(some("gât"), none)
  grouping.file(["giât"], destination)
  expect grouping.word_for("giat") == destination and grouping.word_for("giât") == destination
  expect grouping.word_for("iet") == "iet"

  grouping.separate(["giat"])
  expect grouping.word_for("giat") == "giat" and grouping.word_for("giât") == destination
}
