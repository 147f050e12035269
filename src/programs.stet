// The catalog of programs. A program is one piece of content, such as an episode, however often it
// airs.
import json { Json }
import server/http { Request, Response }
import server/verbs { Verbs }
import ./access { CatalogReader, Client, Playout }
import ./names { Name, Title }
import ./paging { Listing, Wanted }
import ./state { database, Genres, Program }

pub fn add_routes(edit router: http.Router<Client>) {
  router.read("GET /programs", list)
  router.write("PUT /programs/:program", put_program)
}

data ProgramBody is Json { title: Title, producer: Name, genres: Genres = [] }

data ProgramView is Json { id: Text, title: Text, producer: Text, genres: Genres }

fn list(reader: CatalogReader, request: Request, wanted: Wanted) -> Listing<ProgramView> {
  database.read(request, state => {
    page = state.programs.all().page(wanted.cursor, wanted.limit, (id, program) => {
      if not access.may_list(reader.role, program) { return none }
      ProgramView { id, title: program.title, producer: program.producer, genres: program.genres }
    })

    Listing { items: page.items, next: page.next }
  })
}

fn put_program(playout: Playout, request: Request, program: Name, body: ProgramBody) -> Response {
  database.write(request, playout.caller, (state, _) => {
    state.programs.put(program, Program {
      title: body.title,
      producer: body.producer,
      genres: body.genres,
    })

    http.empty(204)
  })
}
