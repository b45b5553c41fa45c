// The routes by which supervisors describe the hall.
import json { Json }
import server/http { Request, Response, Staff }
import server/verbs { Verbs }
import ./layout { Description, Layout }
import ./state { database }

pub fn add_routes(edit router: http.Router<Text>) {
  router.read("GET /hall", show_hall)
  router.with(http.Options { max_body: 1 << 20 }, group => group.write("PUT /hall", describe_hall))
}

fn show_hall(_: Staff<Text>, request: Request) -> Description {
  database.read(request, state => state.layout().description())
}

// The usual form of an error, with the junctions whose signs are the cause.
data Refusal is Json { error: Text, message: Text, signs: List<Text> }

fn describe_hall(caller: Staff<Text>, request: Request, description: Description) -> Response {
  layout = Layout(description)
  database.write(request, caller, (state, _) => {
    state.replace_layout(layout) catch in_the_way {
      refusal = Refusal {
        error: "signs_in_the_way",
        message: "Close what these signs point at and let them change, or take them down.",
        signs: in_the_way.junctions,
      }

      return http.json(409, json.encode(refusal))
    }

    http.empty(204)
  })
}
