// How the reveal's marks and verdicts look.
import extra/tui { Style }
import ../calls { Mark }
import ../verdicts { Verdict }

pub table mark_style(mark: Mark) -> Style {
  :sound         => Style { color: :numbered(41) }
  :timid         => Style { color: :numbered(39) }
  :overconfident => Style { color: :numbered(203) }
  :unseen        => Style { dim: true }
  :missed        => Style { color: :numbered(178) }
}

pub table mark_symbol(mark: Mark) -> Str {
  :sound         => "●"
  :timid         => "▼"
  :overconfident => "▲"
  :unseen        => "·"
  :missed        => "*"
}

pub table mark_label(mark: Mark) -> Str {
  :sound         => "sound"
  :timid         => "timid"
  :overconfident => "overconfident"
  :unseen        => "nobody went"
  :missed        => "good surf missed"
}

// These have to fit below a bay on the map.
pub table verdict_label(verdict: Verdict) -> Str {
  :never_looked => "never looked"
  :barely_seen  => "barely seen"
  :well_read    => "well read"
  :too_timid    => "too timid"
  :too_sure     => "too sure"
  :hit_and_miss => "hit and miss"
}

pub fn verdict_style(verdict: Verdict) -> Style {
  mark: Mark = match verdict {
    :well_read => :sound
    :too_timid => :timid
    :too_sure => :overconfident
    :never_looked | :barely_seen | :hit_and_miss => :missed
  }

  Style { ..mark_style(mark), bold: true }
}
