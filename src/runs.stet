// All that has been read from one runner's chip.
import server/store
import ./judging { Readout }

pub data Download { readout: Readout, uploaded_by: Text, uploaded_at: Moment }

pub type Run { pub readonly downloads: List<Download> }
  claim @downloads.size >= 1
  // No readout is stored twice.
  // allow(slow-guard): an upload is refused once a run has 20 downloads
  claim every j in 0..@downloads.size {
    every i in 0..j { @downloads[i].readout != @downloads[j].readout }
  }

pub Run is store.Row
pub Run is Equal

pub fn Run.new(take first: Download) -> Run { Run { downloads: [first] } }

// The download that the runner is judged on.
pub fn Run.counted(self) -> read Download { @downloads[0] }

pub fn Run.find(self, readout: Readout) -> Size? {
  claim (result is none) == every download in @downloads { download.readout != readout }
  claim if result is some(at) { at < @downloads.size and @downloads[at].readout == readout }

  @downloads.find_where(download => download.readout == readout)
}

pub fn Run.add(edit self, take download: Download) {
  proved require every stored in @downloads { stored.readout != download.readout }

  @downloads.push(download)
}

// Whether this has all that `earlier` had, in the same places.
pub fn Run.extends(self, earlier: Run) -> Bool {
  @downloads.first_items(earlier.downloads.size) == earlier.downloads
}
