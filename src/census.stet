// An admin enters the population's totals. Each set applies from its day until the next set's, so
// a new year's totals don't change last year's results.
import error
import time { Date }
import server/http { Request, Response }
import server/verbs { Verbs }
import ./access { Admin, Client }
import ./population { Population }
import ./refusals
import ./state { database }

pub fn add_routes(edit router: http.Router<Client>) {
  router.read("GET /populations/:day", show)

  // allow(mass-assignment): an admin sets every field of a Population.
  router.write("PUT /populations/:day", put_population)
  router.write("DELETE /populations/:day", remove)
}

fn show(_: Admin, day: Date) -> Population { error.found(database.state().population_on(day)) }

fn put_population(admin: Admin, request: Request, day: Date, totals: Population) -> Response {
  check_totals(totals)
  database.write(request, admin.caller, (state, _) => {
    state.populations.put(day, totals)
    http.empty(204)
  })
}

fn remove(admin: Admin, request: Request, day: Date) -> Response {
  database.write(request, admin.caller, (state, _) => {
    if not state.populations.has(day) { fail error.not_found() }
    state.populations.remove(day)
    http.empty(204)
  })
}

fn check_totals(totals: Population) {
  Population { age_groups, regions } = totals
  for i in 1..age_groups.size {
    is_older = age_groups[i - 1].from_age < age_groups[i].from_age
    refusals.check(is_older, "age_groups[{i}]", "must start at a higher age than the one before")
  }

  for i, region in regions {
    refusals.check(regions.count(it => it.id == region.id) == 1, "regions[{i}]", "shares its id")
  }

  is_same_total = regions.sum(region => region.people) == totals.people()
  refusals.check(is_same_total, "regions", "must add up to as many people as the age groups do")
}
