// All that has been read from one runner's chip, and the jury's rulings on it.
import server/store
import ./judging { ChipTime, Readout }
import ./rulings { Ruling }

pub data Download { readout: Readout, uploaded_by: Text, uploaded_at: Moment }

// The jury chose the download at `index`, when the chip had `out_of` of them.
pub data Choice { index: Size, out_of: Size, ruling: Ruling }

// The jury changed the name on the runner's entry.
pub data Rename { from: Text, to: Text, ruling: Ruling }

// The jury ruled that the runner is timed from `start`.
pub data StartRuling { start: ChipTime, ruling: Ruling }

pub type Run {
  pub readonly downloads: List<Download>,
  pub readonly choices: List<Choice> = [],
  pub readonly renames: List<Rename> = [],
  pub readonly start_rulings: List<StartRuling> = [],
}
  claim @downloads.size >= 1
  claim every choice in @choices { choice.index < choice.out_of <= @downloads.size }
  // No readout is stored twice.
  // allow(slow-guard): an upload is refused once a run has 20 downloads
  claim every j in 0..@downloads.size {
    every i in 0..j { @downloads[i].readout != @downloads[j].readout }
  }

pub Run is store.Row
pub Run is Equal

pub fn Run.new(take first: Download) -> Run { Run { downloads: [first] } }

pub fn Run.counted_index(self) -> Size { @choices.last()?.index else 0 }

// The runner is judged on the jury's latest choice, or else on the first download.
pub fn Run.counted(self) -> read Download {
  claim if @choices.is_empty() { result == @downloads[0] }
  claim if not @choices.is_empty() { result == @downloads[@choices[@choices.size - 1].index] }

  @downloads[@counted_index()]
}

// Whether there are different downloads that the jury has yet to choose among.
pub fn Run.has_conflict(self) -> Bool {
  claim if @choices.is_empty() { result == (@downloads.size >= 2) }
  claim if not @choices.is_empty() {
    result == (@choices[@choices.size - 1].out_of != @downloads.size)
  }

  @downloads.size > (@choices.last()?.out_of else 1)
}

pub fn Run.find(self, readout: Readout) -> Size? {
  claim (result is none) == every download in @downloads { download.readout != readout }
  claim if result is some(at) { at < @downloads.size and @downloads[at].readout == readout }

  @downloads.find_where(download => download.readout == readout)
}

pub fn Run.add(edit self, take download: Download) {
  proved require every stored in @downloads { stored.readout != download.readout }
  claim @counted() == (old self).counted() and @has_conflict()

  @downloads.push(download)
}

// `seen` is how many downloads the juror said they saw.
pub fn Run.choose(edit self, index: Size, seen: Int, take ruling: Ruling) -> Choice {
  require index < @downloads.size

  // A choice settles all of the downloads, so the juror has to have seen them all.
  proved require seen == @downloads.size
  claim @counted() == (old @downloads)[index] and not @has_conflict()
  claim @choices == old @choices + [result] and result.out_of == seen

  choice = Choice { index, out_of: seen, ruling }
  @choices.push(choice)
  choice
}

pub fn Run.record_rename(edit self, take rename: Rename) { @renames.push(rename) }

pub fn Run.record_start_ruling(edit self, take ruled: StartRuling) { @start_rulings.push(ruled) }

// Whether this has all that `earlier` had, in the same places.
pub fn Run.extends(self, earlier: Run) -> Bool {
  claim if result {
    every i, download in earlier.downloads { @downloads.get(i) == download }
      and every i, choice in earlier.choices { @choices.get(i) == choice }
      and every i, rename in earlier.renames { @renames.get(i) == rename }
      and every i, ruled in earlier.start_rulings { @start_rulings.get(i) == ruled }
  }

  // So only a new choice, which is the jury's alone, can change which download counts.
  claim if result and @choices.size == earlier.choices.size { @counted() == earlier.counted() }

  @downloads.first_items(earlier.downloads.size) == earlier.downloads
    and @choices.first_items(earlier.choices.size) == earlier.choices
    and @renames.first_items(earlier.renames.size) == earlier.renames
    and @start_rulings.first_items(earlier.start_rulings.size) == earlier.start_rulings
}
