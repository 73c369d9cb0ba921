// One thing that's priced in one shop every month, followed through its replacements.
import error
import time { YearMonth }
import ./labels { Label }

const absences_before_replacement = 3

// A group that a product was moved out of, and the last month that it was in it.
pub data Stay { group: Text, through: YearMonth }

pub data Product {
  shop: Text,
  group: Text,
  descriptions: List<Label>,        // the original's, and then each replacement's
  absences: Size = 0,               // reports of it as missing since it was last priced or replaced
  retired_from: YearMonth? = none,  // the first month in which it isn't followed
  earlier_groups: List<Stay> = [],  // earliest first
} where not descriptions.is_empty()

// The original is version 0, and its first replacement is version 1.
pub fn Product.version(self) -> Size { @descriptions.size - 1 }

pub fn Product.description(self) -> Text { @descriptions[@version()] }

// For a version that came from one of its entries.
pub fn Product.description_of(self, version: Size) -> Text {
  @descriptions.get(version) else panic("a description is never removed")
}

pub fn Product.needs_replacement(self) -> Bool {
  claim result == (@absences >= 3)

  @absences >= absences_before_replacement
}

pub fn Product.keeps_history_of(self, earlier: Product) -> Bool {
  @shop == earlier.shop
    and @descriptions.first_items(earlier.descriptions.size) == earlier.descriptions
}

pub fn Product.group_in(self, month: YearMonth) -> Text {
  @earlier_groups.first_where(stay => month <= stay.through)?.group else @group
}

pub fn Product.was_moved_since(self, earlier: Product) -> Bool {
  @group != earlier.group or @earlier_groups != earlier.earlier_groups
}

// Closed months keep the group that they had, however often it's moved before the next one closes.
pub fn Product.move_to(edit self, group: Str, last_closed: YearMonth?) {
  claim every month: YearMonth {
    if last_closed is some(closed) and month <= closed {
      @group_in(month) == (old self).group_in(month)
    } else if every stay in old @earlier_groups { stay.through < month } {
      @group_in(month) == group
    }
  }

  if last_closed is some(through) and @earlier_groups.all(stay => stay.through < through) {
    @earlier_groups.push(Stay { group: @group, through })
  }

  @group = group
}

pub fn Product.is_retired_in(self, month: YearMonth) -> Bool {
  claim result == (@retired_from is some(first) and first <= month)

  (@retired_from else return false) <= month
}

pub fn Product.check_followed(self) {
  if @retired_from is not none {
    fail error.conflict("That product is retired.", code: "retired")
  }
}

pub fn Product.note_visit(edit self, was_found: Bool) {
  claim @needs_replacement() == (not was_found and old @absences >= 2)

  if was_found { @absences = 0 } else { @absences += 1 }
}

pub fn Product.replace(edit self, description: Label) {
  claim succeeds == (old @absences >= 3)
  claim if succeeds {
    @version() == (old self).version() + 1 and not @needs_replacement()
  }

  if not @needs_replacement() {
    fail error.conflict("No replacement has been requested.", code: "no_replacement_due")
  }

  @descriptions.push(description)
  @absences = 0
}
