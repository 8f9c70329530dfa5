// These tests run the real server on a simulated network, disk and clock.
import server/scenarios { TestClient, anonymous, as_user, kill, start }

with scenarios

const adviser_token = "a-token-for-tests-only"

fn with_server(scenario: fn()) {
  scenarios.run(main, settings: ["ADVISER_TOKENS=ada:{adviser_token}"], scenario)
}

fn adviser() -> TestClient {
  as_user("ada").with_header("authorization", "Bearer {adviser_token}")
}

const age = `{"text":"How old?","about":"person","kind":"whole_number","unit":"years"}`

test "an adviser enters a question, and it survives a crash" {
  with_server(() => {
    expect anonymous().put("/questions/age", age).status() == 401
    expect adviser().put("/questions/age", age).status() == 201

    kill()
    start([])
    expect adviser().put("/questions/age", age).status() == 200
  })
}

test "a malformed question is refused" {
  with_server(() => {
    for body in [
      `{"text":" ","about":"person","kind":"money"}`,
      `{"text":"Home?","about":"household","kind":{"choice":[]}}`,
      `{"text":"Home?","about":"household","kind":{"choice":["rent","rent"]}}`,
    ] {
      expect adviser().put("/questions/home", body).status() == 400
    }
  })
}
