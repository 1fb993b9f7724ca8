// How sizes and counts are written.
import ./cluster { Level }
import ./policy { Cap }

// Terabytes are rounded down to two places, so that a figure never promises too much.
pub fn terabytes(gb: Int) -> Text {
  (whole, hundredths) = ((gb / 1000).with_commas(), gb % 1000 / 10)
  if hundredths == 0 { return whole }
  if hundredths % 10 == 0 {
    "{whole}.{hundredths / 10}"
  } else {
    "{whole}.{hundredths.zero_pad(2)}"
  }
}

pub fn size(gb: Int) -> Text {
  if 0 < gb < 1000 { "{gb} GB" } else { "{terabytes(gb)} TB" }
}

// What has to be bought is rounded up instead, so that the figure is enough.
pub fn needed_size(gb: Int) -> Text {
  size(if gb < 1000 { gb } else { gb.round_up(10) })
}

pub fn copies(count: Int) -> Text { count.with_noun("copy", "copies") }

pub fn items(count: Int) -> Text { count.with_noun("item", "items") }

pub fn zones(count: Int, level: Level) -> Text { count.with_noun(level.name, level.plural) }

// This has no article, so that it can begin a sentence or go on with one.
pub fn cap_rule(cap: Cap) -> Text { "{cap.level.name} may hold only {copies(cap.copies)}" }

// A length for a drawing, to a tenth of a percent.
pub fn percent(part: Int, whole: Int) -> F64 {
  if whole == 0 { 0.0 } else { (1000.0 * F64(part) / F64(whole)).round() / 10.0 }
}

expect [0, 960, 7680, 1050, 2500].map(size) == ["0 TB", "960 GB", "7.68 TB", "1.05 TB", "2.5 TB"]
expect size(1_234_999) == "1,234.99 TB"
expect [999, 1001, 1230].map(needed_size) == ["999 GB", "1.01 TB", "1.23 TB"]
