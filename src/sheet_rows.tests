// Reads pulls.csv and effects.csv back, so that tests can name their columns.
import csv

pub data PullRow {
  reel: Text,
  file: Text,
  fps: Text,
  source_in: Text,
  source_out: Text,
  offset: Int,
  frames: Int,
  spare_head: Int,
  spare_tail: Int,
}

// `layer` is none without --layers.
pub data EffectRow {
  effect: Text,
  record_in: Text,
  record_out: Text,
  track: Text,
  item: Text,
  work: Text,
  reel: Text,
  first_frame: Text,
  last_frame: Text,
  layer: Text?,
}

pub fn number(text: Str) -> Int { text.to_int() else panic("that isn't a number") }

// The cells of each row under the headings, which have to be just these.
fn rows_under(headings: Str, sheet: Str) -> List<List<Text>> {
  rows = csv.rows(sheet, ',')
  expect rows[0].join(",") == headings and rows.all(cells => cells.size == rows[0].size)
  copy rows[1..]
}

pub fn pull_rows(sheet: Str) -> List<PullRow> {
  headings = "reel,file,fps,source_in,source_out,offset,frames,spare_head,spare_tail"
  rows_under(headings, sheet).map(cells => {
    PullRow {
      reel: cells[0],
      file: cells[1],
      fps: cells[2],
      source_in: cells[3],
      source_out: cells[4],
      offset: number(cells[5]),
      frames: number(cells[6]),
      spare_head: number(cells[7]),
      spare_tail: number(cells[8]),
    }
  })
}

pub fn effect_rows(sheet: Str, has_layers: Bool = false) -> List<EffectRow> {
  headings = "effect,record_in,record_out,track,item,work,reel,first_frame,last_frame"
  rows_under(if has_layers { "{headings},layer" } else { headings }, sheet).map(cells => {
    EffectRow {
      effect: cells[0],
      record_in: cells[1],
      record_out: cells[2],
      track: cells[3],
      item: cells[4],
      work: cells[5],
      reel: cells[6],
      first_frame: cells[7],
      last_frame: cells[8],
      layer: cells.get(9),
    }
  })
}
