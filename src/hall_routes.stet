// The routes by which supervisors describe the hall.
import server/http { Request, Response, Staff }
import server/verbs { Verbs }
import ./layout { Description, Layout }
import ./state { database }

pub fn add_routes(edit router: http.Router<Text>) {
  router.read("GET /hall", show_hall)
  router.with(http.Options { max_body: 1 << 20 }, group => group.write("PUT /hall", describe_hall))
}

fn show_hall(_: Staff<Text>, request: Request) -> Description {
  database.read(request, state => state.layout().description())
}

fn describe_hall(caller: Staff<Text>, request: Request, description: Description) -> Response {
  layout = Layout(description)
  database.write(request, caller, (state, _) => {
    state.replace_layout(layout)
    http.empty(204)
  })
}
