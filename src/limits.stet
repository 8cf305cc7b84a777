// How wrong each section of a report may be, and how many inputs are more wrong than that.
import arrays
import ./measurement { Measurement, Section }
import ./sweep { Sweep }
import ./ulp

pub type Limit = at_most(u16) | unlimited

pub fn Limit.allows(self, error: ulp.Error) -> Bool {
  match (self, error) {
    (:unlimited, _) => true
    (:at_most(most), :ulps(steps)) => steps <= most
    (:at_most(_), :nan_mismatch) => false
  }
}

const section_count = Section.all.size

pub type Limits { by_section: [Limit; section_count] }

pub fn Limits.on(self, section: Section) -> Limit { @by_section[Int(section)] }

pub type BadLimits =
  | empty_item
  | unknown_section(Text)
  | bad_number(Text)
  | repeated_section(Section)
  | two_bare_items

BadLimits is Shown {
  fn text(self) -> LogLine {
    match self {
      :empty_item => "--limit has an empty item"
      :unknown_section(item) => "--limit: {item} doesn't name a section of the report"
      :bad_number(item) => "--limit: {item} needs a whole number from 0 to 65535, or any"
      :repeated_section(section) => "--limit names {section} twice"
      :two_bare_items => "--limit has two items without a section"
    }
  }
}

// One item of a list. A bare one has no section.
data Item { section: Section?, limit: Limit }

fn parse_limit(text: Str) -> Limit? {
  if text == "any" { return :unlimited }
  :at_most(try u16.of(try text.parse_digits(10)))
}

fn parse_item(text: Str) -> Item {
  if text.is_empty() { fail BadLimits.empty_item }
  (name, some(number)) = text.cut('=') else return Item {
    section: none,
    limit: parse_limit(text) else fail BadLimits.bad_number(text),
  }

  section = Section.from_name(name) else fail BadLimits.unknown_section(text)
  Item { section, limit: parse_limit(number) else fail BadLimits.bad_number(text) }
}

fn Limits.of(items: [Item]) -> Limits {
  var named: [Limit?; section_count] = [none; section_count], bare: Limit? = none
  for item in items {
    if item.section is some(section) {
      if named[Int(section)] is not none { fail BadLimits.repeated_section(section) }
      named[Int(section)] = item.limit
    } else {
      if bare is not none { fail BadLimits.two_bare_items }
      bare = item.limit
    }
  }

  // A section that was forgotten is held to 0, so that it can't pass unnoticed.
  Limits { by_section: arrays.map(named, limit => limit else bare else :at_most(0)) }
}

// Reads a list such as "normal=1,subnormals=any,4".
pub fn Limits.parse(list: Str) -> Limits {
  Limits.of(list.split(',').map(item => parse_item(item)))
}

fn Limits.is_over(self, measured: Measurement) -> Bool {
  not @on(measured.section()).allows(measured.error())
}

pub spec fn Limits.are_broken_by(self, sweep: Sweep) -> Bool {
  any bits in 0..65_536 { @is_over(sweep.at(bits)) }
}

pub fn Limits.count_over(self, measurements: [Measurement]) -> Size {
  measurements.count(measured => @is_over(measured))
}

pub fn Limits.count_over_in(self, section: Section, measurements: [Measurement]) -> Size {
  measurements.count(measured => measured.section() == section and @is_over(measured))
}
