// What scenes share, for filling in the page and reading it back.
import test_tabs { BrowserTab, css }
import server/scenarios { TestClient, checkpoint }
import ../share/step { Step }
import ./scene_helpers { mailed_code }

// ## Signing in

pub fn join_by_form(tab: BrowserTab, name: Str) {
  tab.click("Start a family desk")
  tab.type("Email", "{name}@example.com")
  tab.type("What your children call you", name)
  tab.type("Password", "a-password")
  since = checkpoint()
  tab.click("Join")
  tab.type("Code", mailed_code(name, since))
  tab.click("Join")
}

pub fn sign_in_by_form(tab: BrowserTab, name: Str, password: Str) {
  tab.type("Email or username", "{name}@example.com")
  tab.type("Password", password)
  tab.click("Sign in")
}

// ## The lists

// Each of a child's current requests, as its title, its deadline and how it's getting on.
pub fn cards(tab: BrowserTab) -> List<Text> {
  tab.texts(css(".current :is(h3, .deadline, .progress)")).chunks(3).map(parts => parts.join(" | "))
}

// The slots that are coming up, each followed by its requests, with any step's name and number.
pub fn coming(tab: BrowserTab) -> List<Text> {
  tab.texts(css(".coming :is(.slot-heading, h3, .step-caption)"))
}

// What the desk says of each request that won't fit.
pub fn misfits(parent: TestClient) -> List<Text> {
  tab = parent.open_tab("/")
  said = tab.texts(css(".misfits .remark"))
  tab.close()
  said
}

// ## The accept dialog

pub fn in_step(number: Int, part: Str) -> Text { "[aria-label='Step {number}'] {part}" }

pub fn fill_in(tab: BrowserTab, number: Int, step: Step) {
  tab.click(css(in_step(number, ".place-{step.place.name}")))
  tab.type(css(in_step(number, ".with-picks input")), "{step.minutes}")
  tab.type(css(in_step(number, ".pair > :first-child input")), step.name)
}

pub fn type_wait(tab: BrowserTab, number: Int, hours: Str) {
  tab.type(css(in_step(number, ".pair > :last-child input")), hours)
}

pub fn outlook(tab: BrowserTab) -> List<Text> { tab.texts(css(".outlook p")) }
