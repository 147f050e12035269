// These tests run the real server on a simulated network, disk and clock.
import server/scenarios { TestClient, anonymous, as_user }

const admin_token = "the-token-of-the-admin"

fn with_server(scene: fn()) {
  scenarios.run(main, settings: ["ADMIN_TOKENS=ada:{admin_token}"], scene)
}

fn admin() -> TestClient {
  as_user("ada").with_header("authorization", "Bearer {admin_token}")
}

test "an admin adds a program, and a stranger can't" with scenarios {
  with_server(() => {
    news = `{"title":"The News","producer":"newsroom"}`
    expect admin().put("/programs/news", news).status() == 204
    expect anonymous().put("/programs/news", news).status() == 401
    expect admin().put("/programs/News", news).status() == 404
    expect admin().put("/programs/news", `{"title":"","producer":"newsroom"}`).status() == 400
  })
}
