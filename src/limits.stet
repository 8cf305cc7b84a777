// How wrong each section of a report may be, and how many inputs are more wrong than that.
import ./measurement { Measurement, Section }
import ./sweep { Sweep }
import ./ulp

pub type Limit = at_most(u16) | unlimited

pub fn Limit.allows(self, error: ulp.Error) -> Bool {
  claim result
    == (self is :unlimited or (self is :at_most(most) and error is :ulps(steps) and steps <= most))

  // A kernel that's right never fails, and a lost NaN never slips under a number.
  claim if error == :ulps(0) { result }
  claim if error == :nan_mismatch { result == (self is :unlimited) }

  match (self, error) {
    (:unlimited, _) => true
    (:at_most(most), :ulps(steps)) => steps <= most
    (:at_most(_), :nan_mismatch) => false
  }
}

const section_count = Section.all.size

pub type Limits { by_section: [Limit; section_count] }

pub fn Limits.on(self, section: Section) -> Limit { @by_section[Int(section)] }

pub type BadLimits =
  | empty_item
  | unknown_section(Text)
  | bad_number(Text)
  | repeated_section(Section)
  | two_bare_items

BadLimits is Shown {
  fn text(self) -> LogLine {
    match self {
      :empty_item => "--limit has an empty item"
      :unknown_section(item) => "--limit: {item} doesn't name a section of the report"
      :bad_number(item) => "--limit: {item} needs a whole number from 0 to 65535, or any"
      :repeated_section(section) => "--limit names {section} twice"
      :two_bare_items => "--limit has two items without a section"
    }
  }
}

// One item of a list. A bare one has no section.
data Item { section: Section?, limit: Limit }

fn parse_limit(text: Str) -> Limit? {
  if text == "any" { return :unlimited }
  :at_most(try u16.of(try text.parse_digits(10)))
}

fn parse_item(text: Str) -> Item {
  if text.is_empty() { fail BadLimits.empty_item }
  (name, some(number)) = text.cut('=') else return Item {
    section: none,
    limit: parse_limit(text) else fail BadLimits.bad_number(text),
  }

  section = Section.from_name(name) else fail BadLimits.unknown_section(text)
  Item { section, limit: parse_limit(number) else fail BadLimits.bad_number(text) }
}

fn limit_in(items: [Item], section: Section?) -> Limit? {
  items.first_where(item => item.section == section)?.limit
}

fn Limits.of(items: [Item]) -> Limits {
  claim fails == any later in 0..items.size {
    any earlier in 0..later { items[earlier].section == items[later].section }
  }

  // A section has its own item's limit, or else the bare one's, or else 0, in whatever order.
  claim if succeeds {
    every section: Section {
      spec is_named = items.any(item => item.section == section)
      (every item in items {
        if item.section == section or (item.section is none and not is_named) {
          result.on(section) == item.limit
        }
      })
        and (is_named
          or items.any(item => item.section is none)
          or result.on(section) == :at_most(0))
    }
  }

  for at, item in items {
    if items[..at].any(earlier => earlier.section == item.section) {
      section = item.section else fail BadLimits.two_bare_items
      fail BadLimits.repeated_section(section)
    }
  }

  // A section that was forgotten is held to 0, so that it can't pass unnoticed.
  others = limit_in(items, none) else :at_most(0)
  var by_section = [others; section_count]
  for at, section in Section.all { by_section[at] = limit_in(items, section) else others }
  Limits { by_section }
}

// Reads a list such as "normal=1,subnormals=any,4".
pub fn Limits.parse(list: Str) -> Limits {
  Limits.of(list.split(',').map(item => parse_item(item)))
}

fn Limits.is_over(self, measured: Measurement) -> Bool {
  not @on(measured.section()).allows(measured.error())
}

pub spec fn Limits.are_broken_by(self, sweep: Sweep) -> Bool {
  any bits in 0..65_536 {
    not @on(sweep.at(bits).section()).allows(sweep.at(bits).error())
  }
}

pub fn Limits.count_over(self, measurements: [Measurement]) -> Size {
  claim (result == 0) == every m in measurements { @on(m.section()).allows(m.error()) }

  measurements.count(measured => @is_over(measured))
}

pub fn Limits.count_over_in(self, section: Section, measurements: [Measurement]) -> Size {
  measurements.count(measured => measured.section() == section and @is_over(measured))
}
