// Inputs that several modules' tests share.
import ./layout { Layout }
import ./statement

// Semicolons stand for line breaks.
pub fn layout_of(body: Str, drivers: [Text] = ["woofer", "tweeter"]) -> Layout {
  statements = statement.split("layout trial\n" + body.replace(";", "\n"))
  Layout.parse(statements[0], statements[1..], drivers)
}
