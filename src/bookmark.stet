// The page of a season's reveal that's open, and the call that's picked out there.
import ./coast { Beach, beach_count }
import ./season { day_count }

pub type Chapter = coastline | calls | summary

// `day` counts from 0.
pub data Bookmark { chapter: Chapter = :coastline, beach: Beach = :drongo, day: Size = 0 }

pub fn Bookmark.turn_chapter(edit self) {
  @chapter = Chapter.all[(Int(@chapter) + 1) % Chapter.all.size]
}

pub fn Bookmark.move_beach(edit self, rows: Int) {
  @beach = Beach.all[(Int(@beach) + rows).floor_mod(beach_count)]
}

pub fn Bookmark.move_day(edit self, days: Int) { @day = (@day + days).floor_mod(day_count) }
