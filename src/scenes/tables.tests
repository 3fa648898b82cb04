// Reading and changing the designer's tables.
import server/scenarios { anonymous, kill, start }
import ../main { with_server }
import ./helpers/steps { log_in, sign_up }

test "anyone can read the tables, and only the designer can change them" with scenarios {
  with_server(() => {
    expect anonymous().get("/tables").int_at("effects.0.price") == 3
    changes = `{"prices":{"strike":5},"strengths":{"strike":4},`
      + `"frames":{"wisp":{"allowance":20,"attack":0,"health":5,"charges":4}}}`

    expect sign_up("ann").patch("/tables", changes).status() == 403
    expect log_in("dee").patch("/tables", changes).status() == 200

    kill()
    start([])
    tables = anonymous().get("/tables")
    expect tables.int_at("effects.0.price") == 5 and tables.int_at("effects.0.strength") == 4
    expect tables.int_at("frames.0.allowance") == 20 and tables.int_at("effects.1.price") == 2
  })
}

test "a change to the tables with one bad entry changes nothing" with scenarios {
  with_server(() => {
    (dee, before) = (log_in("dee"), anonymous().get("/tables").body)
    for bad in [
      `{"prices":{"heal":1,"smite":5}}`,
      `{"prices":{"heal":1,"strike":-1}}`,
      `{"prices":{"heal":1},"strengths":{"itself":2}}`,
      `{"prices":{"heal":1},"frames":{"wisp":{"allowance":9,"attack":1,"health":0,"charges":1}}}`,
      `{"prices":{"heal":1},"frames":{"imp":{"allowance":9,"attack":1,"health":1,"charges":1}}}`,
    ] {
      expect dee.patch("/tables", bad).status() == 400
    }

    expect anonymous().get("/tables").body == before
  })
}
