// The routes for chip downloads.
import error
import json { Json }
import server/http { Request, Response, SignedIn }
import server/verbs { Verbs }
import ./access
import ./conflicts { ChoiceView }
import ./judging { ChipTime, Punch, Readout }
import ./renames { RenameView }
import ./runs { Download, Run }
import ./start_rulings { StartRulingView }
import ./state { Chip, database, Entry, max_downloads, State }

pub fn add_routes(edit router: http.Router<Text>) {
  router.with(http.Options { max_body: 262_144 }, group => group.write("POST /downloads", upload))
  router.read("GET /entries/:id/downloads", list)
}

type Punches = List<Punch> where it.size <= 1_000, "must have at most 1,000 punches"
data Upload is Json { chip: Chip, start: ChipTime?, finish: ChipTime?, punches: Punches }

// An entry's downloads are numbered from 1, in the order that they arrived.
data Receipt is Json { entry: Text, name: Text, download: Int, has_conflict: Bool }

fn receipt_for(id: Str, entry: Entry, run: Run, index: Size) -> Receipt {
  Receipt { entry: id, name: entry.name, download: index + 1, has_conflict: run.has_conflict() }
}

fn upload(caller: SignedIn<Text>, request: Request, sent: Upload) -> Response {
  readout = Readout { start: sent.start, finish: sent.finish, punches: sent.punches }
  database.write(request, caller, (state, tx) => {
    staff = access.permit(state, tx.user_id, :upload)
    download = Download { readout, uploaded_by: staff.name, uploaded_at: tx.now }
    Stored { is_new, receipt } = store_download(edit state, staff.event, sent.chip, download)
    http.json_of(if is_new { 201 } else { 200 }, receipt)
  })
}

data Stored { is_new: Bool, receipt: Receipt }

fn store_download(edit state: State, event: Str, chip: Chip, download: Download) -> Stored {
  // The runner who has this chip now has the readout, under the number on the receipt, and nobody
  // else's run has changed.
  claim if succeeds {
    state.entries.row((event, result.receipt.entry)) is some(entry)
      and entry.chip == chip
      and state.runs.row((event, entry.course, result.receipt.entry)) is some(run)
      and run.downloads.get(result.receipt.download - 1)?.readout == download.readout
      and state.runs.differs_only_at(old state.runs, (event, entry.course, result.receipt.entry))
  }

  // A repeat changes nothing, and nor does a refusal.
  claim if succeeds and state.entries.row((event, result.receipt.entry)) is some(entry) {
    result.is_new == not has_readout(
      (old state).runs.row((event, entry.course, result.receipt.entry)),
      download.readout,
    )
  }

  claim if fails or not result.is_new { identical(state, old state) }

  // It's refused only if nobody has the chip, or it would be their 21st different download. The
  // 20 is README.md's, and not `max_downloads`, so that a slip in that constant can't change both.
  claim if fails {
    every id: Text {
      if state.entries.row((event, id)) is some(entry) and entry.chip == chip {
        state.runs.row((event, entry.course, id)) is some(run)
          and run.downloads.size >= 20
          and not has_readout(run, download.readout)
      }
    }
  }

  ((_, id), entry) = state.entries.find(it => it.chip, (event, chip))
    else fail error.conflict("Nobody is entered with this chip.", code: "unknown_chip")
  key = entry.run_key(event, id)

  var run = state.runs.get(key) else {
    first = Run(download)
    state.runs.insert(key, first)
    return Stored { is_new: true, receipt: receipt_for(id, entry, first, 0) }
  }

  if run.find(download.readout) is some(at) {
    return Stored { is_new: false, receipt: receipt_for(id, entry, run, at) }
  }

  if run.downloads.size >= max_downloads {
    fail error.conflict(
      "A chip can have {max_downloads} different downloads.",
      code: "too_many_downloads",
    )
  }

  run.add(download)
  state.runs.put(key, run)
  Stored { is_new: true, receipt: receipt_for(id, entry, run, run.downloads.size - 1) }
}

spec fn has_readout(run: Run?, readout: Readout) -> Bool {
  run is some(stored) and stored.downloads.any(download => download.readout == readout)
}

pub data DownloadView {
  download: Int,
  start: Moment?,
  finish: Moment?,
  punches: List<Punch>,
  uploaded_by: Text,
  uploaded_at: Moment,
}

DownloadView is Json { writes_null = true }

pub data DownloadList {
  chip: Chip,
  start: Moment?,  // the allotted one
  counted: Int? = none,
  downloads: List<DownloadView> = [],
  choices: List<ChoiceView> = [],
  renames: List<RenameView> = [],
  start_rulings: List<StartRulingView> = [],
}

DownloadList is Json { writes_null = true }

fn view(number: Int, download: Download) -> DownloadView {
  Download { readout: Readout { start, finish, punches }, uploaded_by, uploaded_at } = download
  DownloadView { download: number, start, finish, punches, uploaded_by, uploaded_at }
}

fn list(caller: SignedIn<Text>, request: Request, id: Str) -> DownloadList {
  database.read(request, state => download_list(state, caller.id, id))
}

pub fn download_list(state: State, user_id: Str, id: Str) -> DownloadList {
  (entry, found) = access.record(state, access.viewer(state, user_id), id)
  run = found else return DownloadList { chip: entry.chip, start: entry.start }
  DownloadList {
    chip: entry.chip,
    start: entry.start,
    counted: run.counted_index() + 1,
    downloads: List.filled_by(run.downloads.size, at => view(at + 1, run.downloads[at])),
    choices: run.choices.map(conflicts.view),
    renames: run.renames.map(renames.view),
    start_rulings: run.start_rulings.map(start_rulings.view),
  }
}
