// Readers' age groups, and how they divide into two generations.

pub table AgeGroup | youngest: Int {
  under_30         | 0
  from_30          | 30
  from_50          | 50
  from_70          | 70
}

// The age from which readers count as older. Each is the start of a group, so no group is split.
pub table Divide | age: Int {
  at_30          | 30
  at_50          | 50
  at_70          | 70
}

pub fn AgeGroup.is_older(self, divide: Divide) -> Bool { @youngest >= divide.age }

expect AgeGroup.all.filter(group => group.is_older(:at_30)) == [:from_30, :from_50, :from_70]
expect AgeGroup.all.filter(group => group.is_older(:at_50)) == [:from_50, :from_70]
expect AgeGroup.all.filter(group => group.is_older(:at_70)) == [:from_70]
