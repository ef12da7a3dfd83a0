import server/scenarios
import ./scene { sign_up, with_server }

test "an investigation needs a title" with scenarios {
  with_server(() => {
    ann = sign_up("ann")
    expect ann.post("/investigations", `{"title":"Antenna"}`).status() == 201
    expect ann.post("/investigations", `{"title":" "}`).status() == 400
  })
}
