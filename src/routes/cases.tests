import server/scenarios { anonymous }
import ./scene { log_in, open_case, with_server }

with scenarios

test "a case needs a caller, a title, a customer and a severity" {
  with_server(() => {
    admin = log_in("admin")
    case = `{"title":"Slow","customer":"Acme","severity":"urgent"}`
    expect anonymous().post("/cases", case).status() == 401
    expect admin.post("/cases", case.replace("Slow", " ")).status() == 400
    expect admin.post("/cases", case.replace("Acme", "")).status() == 400
    expect admin.post("/cases", case.replace("urgent", "dire")).status() == 400
    expect admin.post("/cases", case).status() == 201
  })
}

test "a repeated request opens one case" {
  with_server(() => {
    admin = log_in("admin").with_header("idempotency-key", "k")
    expect open_case(admin, "urgent") == open_case(admin, "urgent")
  })
}
