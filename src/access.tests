// For tests that call a module directly, as a route that's added later might.
pub fn any_researcher() -> Researcher { Researcher { account_id: admin_id } }
