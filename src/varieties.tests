import server/scenarios { anonymous }
import ./scene { log_in, maize_json, with_server }

with scenarios

test "the office adds a variety" {
  with_server(() => {
    added = log_in("office").post("/varieties", maize_json())
    expect added.status() == 201
    expect added.json_at("cap") == "30.00" and added.text_at("stages.1.name") == "silking"
    expect anonymous().post("/varieties", maize_json()).status() == 401
  })
}

test "a variety that makes no sense is refused" {
  with_server(() => {
    office = log_in("office")
    for body in [
      maize_json().replace(`"cap":30`, `"cap":10`),
      maize_json().replace(`"cap":30`, `"cap":86`),
      maize_json().replace(`"threshold":20`, `"threshold":0`),
      maize_json().replace(`"threshold":50`, `"threshold":20`),
      maize_json().replace("Maize", " "),
      `{"name": "Maize", "base": 10, "cap": 30, "stages": []}`,
    ] {
      expect office.post("/varieties", body).status() == 400
    }
  })
}

test "varieties are listed in pages, and can be removed" {
  with_server(() => {
    office = log_in("office")
    first = office.post("/varieties", maize_json()).text_at("id")
    second = office.post("/varieties", maize_json()).text_at("id")

    page = office.get("/varieties?limit=1")
    expect page.int_at("items.size") == 1 and page.text_at("items.0.id") == first
    last_page = office.get("/varieties?limit=1&from={page.text_at("next")}")
    expect last_page.text_at("items.0.id") == second and last_page.json_at("next") == "null"

    expect office.delete("/varieties/{first}").status() == 204
    expect office.delete("/varieties/{first}").status() == 404
    expect office.get("/varieties").int_at("items.size") == 1
  })
}
