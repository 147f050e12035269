// The catalog of programs. A program is one piece of content, such as an episode, however often it
// airs.
import json { Json }
import server/http { Request, Response }
import server/verbs { Verbs }
import ./access { Admin, Client }
import ./names { Name, Title }
import ./state { database, Program }

pub fn add_routes(edit router: http.Router<Client>) {
  router.write("PUT /programs/:program", put_program)
}

data ProgramBody is Json { title: Title, producer: Name }

fn put_program(admin: Admin, request: Request, program: Name, body: ProgramBody) -> Response {
  database.write(request, admin.caller, (state, _) => {
    state.programs.put(program, Program { title: body.title, producer: body.producer })
    http.empty(204)
  })
}
