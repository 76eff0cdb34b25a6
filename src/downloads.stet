// The routes for chip downloads.
import error
import json { Json }
import server/http { Request, Response, SignedIn }
import server/verbs { Verbs }
import ./access
import ./judging { ChipTime, Punch, Readout }
import ./runs { Download, Run }
import ./state { Chip, database }

pub fn add_routes(edit router: http.Router<Text>) {
  router.with(http.Options { max_body: 262_144 }, group => group.write("POST /downloads", upload))
  router.read("GET /entries/:id/downloads", list)
}

const max_downloads = 20

type Punches = List<Punch> where it.size <= 1_000, "must have at most 1,000 punches"
data Upload is Json { chip: Chip, start: ChipTime?, finish: ChipTime?, punches: Punches }

// An entry's downloads are numbered from 1, in the order that they arrived.
data Receipt is Json { entry: Text, name: Text, download: Int }

fn upload(caller: SignedIn<Text>, request: Request, sent: Upload) -> Response {
  readout = Readout { start: sent.start, finish: sent.finish, punches: sent.punches }
  database.write(request, caller, (state, tx) => {
    staff = access.permit(state, tx.user_id, :upload)
    ((_, id), entry) = state.entries.find(it => it.chip, (staff.event, sent.chip))
      else fail error.conflict("Nobody is entered with this chip.", code: "unknown_chip")
    key = (staff.event, entry.course, id)
    download = Download { readout, uploaded_by: staff.name, uploaded_at: tx.now }

    var run = state.runs.get(key) else {
      state.runs.insert(key, Run(download))
      return http.json_of(201, Receipt { entry: id, name: entry.name, download: 1 })
    }

    if run.find(readout) is some(at) {
      return http.json_of(200, Receipt { entry: id, name: entry.name, download: at + 1 })
    }

    if run.downloads.size >= max_downloads {
      fail error.conflict(
        "A chip can have {max_downloads} different downloads.",
        code: "too_many_downloads",
      )
    }

    run.add(download)
    state.runs.put(key, run)
    http.json_of(201, Receipt { entry: id, name: entry.name, download: run.downloads.size })
  })
}

data DownloadView {
  download: Int,
  start: Moment?,
  finish: Moment?,
  punches: List<Punch>,
  uploaded_by: Text,
  uploaded_at: Moment,
}

DownloadView is Json { writes_null = true }
data DownloadList is Json { chip: Chip, downloads: List<DownloadView> }

fn view(number: Int, download: Download) -> DownloadView {
  Download { readout: Readout { start, finish, punches }, uploaded_by, uploaded_at } = download
  DownloadView { download: number, start, finish, punches, uploaded_by, uploaded_at }
}

fn list(caller: SignedIn<Text>, request: Request, id: Str) -> DownloadList {
  database.read(request, state => {
    (entry, run) = access.record(state, access.viewer(state, caller.id), id)
    downloads = run?.downloads else []
    DownloadList {
      chip: entry.chip,
      downloads: List.filled_by(downloads.size, at => view(at + 1, downloads[at])),
    }
  })
}
