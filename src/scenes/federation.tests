// Signing up, with and without the federation's code.
import json
import server/scenarios {
  Reply, anonymous, checkpoint, count_writes_containing, kill, run_command, served_routes, start,
  stored_rows, wait,
}
import ../main { with_code, with_server }
import ./clients { log_in, refusal }

with scenarios

const huila = "cafeteros-del-huila"

const turned_away = "403 not_in_federation"

fn join(name: Str, code: Str?) -> Reply {
  var body = json.object().put("name", name).put("password", "{name} password")
  if code is some(text) { body = body.put("federation_code", text) }
  anonymous().post("/join", body.finish())
}

fn can_log_in(name: Str) -> Bool {
  anonymous().post("/login", "name={name}&password={name}+password", :form).status() == 200
}

// A new store saves an id for itself soon after the start, whether or not anyone calls.
fn rows_at_rest() -> List<scenarios.StoredRow> {
  wait(10s)
  stored_rows()
}

test "signing up needs exactly the federation's code, whether or not the name is taken" {
  with_code(huila, () => {
    guesses: List<Str?> = [none, "", "cafeteros-del-huil", "Cafeteros-del-huila"]
    for guess in guesses { expect refusal(join("ann", guess)) == turned_away }
    expect not can_log_in("ann")

    ann = anonymous().with_login(join("ann", huila))
    expect ann.get("/seasons").status() == 200
    expect refusal(join("ann", "cafeteros-del-cauca")) == turned_away
    expect refusal(join("ann", huila)) == "409 taken"
  })
}

// Ways to get the code nearly right.
type Guess = cut(u8) | changed(at: u8, to: Char) | before(Text) | after(Text) | other(Text)

fn Guess.text(self, code: Str) -> Text {
  var letters = code.char_list()
  match self {
    :cut(at) => letters.truncate(Int(at) % letters.size)
    :changed(at, to) => letters[Int(at) % letters.size] = to
    :before(text) => return text + code
    :after(text) => return code + text
    :other(text) => return text
  }

  letters.map(letter => "{letter}").join("")
}

test "whatever is guessed, an account is made for the federation's code and for nothing else" (
  guesses: List<Guess>,
  is_plain: Bool,
) {
  code = if is_plain { huila } else { ` Café & "Compañía" 100%+ ` }
  with_code(code, () => {
    before = rows_at_rest()
    for guess in guesses.map(guess => guess.text(code)) + [code.trim() + "\n", code.upper_ascii()] {
      if guess != code { expect refusal(join("ann", guess)) == turned_away }
    }

    expect stored_rows() == before
    expect join("ann", code).status() == 200 and can_log_in("ann")
  })
}

test "the code still works after hundreds of wrong ones, which save nothing" {
  with_code(huila, () => {
    before = rows_at_rest()
    for _ in 0..700 { expect refusal(join("ann", "")) == turned_away }
    expect stored_rows() == before and join("ann", huila).status() == 200
  })
}

test "no route saves anything for someone with neither an account nor the code" {
  with_code(huila, () => {
    before = rows_at_rest()
    for (method, path) in served_routes() {
      _ = anonymous().call(method, path, `{"name":"ann","password":"ann password"}`)
    }

    for code in ["null", "true", "7", "[]", "\{}", `"\u0000"`, `["cafeteros-del-huila"]`] {
      body = "\{\"name\":\"ann\",\"password\":\"ann password\",\"federation_code\":{code}}"
      expect refusal(anonymous().post("/join", body)) == turned_away
    }

    for body in ["", "\{", "\{}", `{"name":"","password":"short"}`] {
      expect refusal(anonymous().post("/join", body)) == turned_away
    }

    expect stored_rows() == before
  })
}

test "without a federation code, anyone can sign up, whatever they send as one" {
  with_server(() => {
    expect join("bo", none).status() == 200 and join("cy", huila).status() == 200
    body = `{"name":"di","password":"di password","federation_code":7}`
    expect anonymous().post("/join", body).status() == 200
  })
}

test "a code needs 16 characters, and changing it shuts out no account" {
  with_code(huila, () => {
    expect join("ann", huila).status() == 200
    kill()
    for short in ["fifteen-letters", "", "ñ".repeat(15)] {
      refused = run_command("FEDERATION_CODE={short}")
      expect refused.exit_code == 2 and not refused.stderr.contains("fifteen")
      expect refused.stderr.contains("FEDERATION_CODE: must have at least 16 characters")
    }

    start(["FEDERATION_CODE=sixteen-letters!"])
    expect log_in("ann").post("/seasons", `{"name":"Huila"}`).status() == 201
    expect refusal(join("bo", huila)) == turned_away
    expect join("bo", "sixteen-letters!").status() == 200
  })
}

test "the federation's code is in no reply, log or saved data" {
  with_server(() => {
    since = checkpoint()
    start(["FEDERATION_CODE={huila}"])
    form = "name=carmen&password=carmen+password&federation_code={huila}"
    replies = [
      anonymous().with_header("idempotency-key", "k").post("/join", form, :form),
      join("carmen", huila),
      join("", huila),
      join("bo", "{huila}!"),
      anonymous().post("/join", "\{\"federation_code\":\"{huila}\""),
    ]

    expect replies.map(reply => reply.status()) == [200, 409, 400, 403, 403]
    expect not replies.any(reply => reply.contains(huila))
    expect since.places_reached(huila).is_empty() and not since.output().contains(huila)
    expect count_writes_containing(huila) == 0 and count_writes_containing("carmen") > 0
  })
}
