// The routes by which staff look after cabinets.
import error
import json { Json }
import server/http { Created, Reply, Request, Response }
import server/verbs { Verbs }
import ./access { Technician }
import ./cabinet { Cabinet, Places }
import ./climate { Ranges }
import ./label { Label }
import ./state { database }

pub fn add_routes(edit router: http.Router<Text>) { router.write("POST /cabinets", add) }

data NewCabinet is Json { name: Label, places: Places, limits: Ranges }

fn add(technician: Technician, request: Request, new: NewCabinet) -> Response {
  database.write(request, technician.by, (state, _) => {
    if state.cabinets.has(new.name) { fail error.conflict(code: "name_taken") }
    state.cabinets.insert(new.name, Cabinet { places: new.places, limits: new.limits })
    Created(new).respond()
  })
}
