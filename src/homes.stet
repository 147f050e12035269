// An admin enrolls homes, and keeps them up to date.
import error
import json { Json }
import time { Date }
import server/http { Request, Response }
import server/verbs { Verbs }
import ./access { Admin, Client }
import ./names { Name }
import ./paging { Listing, Wanted }
import ./panel { Home, Meter, Panelist }
import ./refusals
import ./state { database }

pub fn add_routes(edit router: http.Router<Client>) {
  router.read("GET /homes", list)
  router.read("GET /homes/:home", show)
  router.write("PUT /homes/:home", put_home)
}

// Those who have left count too.
type Panelists = List<Panelist> where 1 <= it.size <= 50
type Meters = List<Meter> where 1 <= it.size <= 50

data HomeBody is Json { region: Name, consented_on: Date, panelists: Panelists, meters: Meters }
data HomeEntry is Json { id: Text, region: Text }

fn list(_: Admin, request: Request, wanted: Wanted) -> Listing<HomeEntry> {
  database.read(request, state => {
    page = state.homes.all()
      .page(wanted.cursor, wanted.limit, (id, home) => { HomeEntry { id, region: home.region } })

    Listing { items: page.items, next: page.next }
  })
}

fn show(_: Admin, home: Name) -> HomeBody {
  Home { region, consented_on, panelists, meters } = error.found(database.state().homes.get(home))
  HomeBody { region, consented_on, panelists, meters }
}

fn put_home(admin: Admin, request: Request, home: Name, body: HomeBody) -> Response {
  database.write(request, admin.caller, (state, _) => {
    sent = read_home(body)
    is_known = state.homes.get(home)?.region == sent.region or state.accepts_region(sent.region)
    refusals.check(is_known, "region", "isn't a region of any stored population")
    state.homes.put(home, sent)
    http.empty(204)
  })
}

fn read_home(body: HomeBody) -> Home {
  claim if succeeds { result.panelists.all_distinct(panelist => panelist.id) }
  claim if succeeds {
    every meter in result.meters { result.consented_on <= meter.tenure.from }
  }

  HomeBody { region, consented_on, panelists, meters } = body
  for i, panelist in panelists {
    field = "panelists[{i}]"
    refusals.check(panelists.count(it => it.id == panelist.id) == 1, field, "shares its id")
    refusals.check(panelist.born <= panelist.tenure.from, field, "joins before being born")
    refusals.check(consented_on <= panelist.tenure.from, field, "joins before the home consented")
  }

  for i, meter in meters {
    field = "meters[{i}]"
    refusals.check(meters.count(it => it.id == meter.id) == 1, field, "shares its id")
    refusals.check(consented_on <= meter.tenure.from, field, "starts before the home consented")
  }

  Home { region, consented_on, panelists, meters }
}
