// Lets one scene be played in both of the page's languages.
import test_tabs { BrowserTab }
import server/scenarios { TestClient }

pub type Language = en | fr

pub fn Language.open(self, reader: TestClient, path: Str) -> BrowserTab {
  reader.open_tab("{path}?lang={@name}")
}

pub fn Language.pick(self, english: Str, french: Str) -> Text {
  if self is :en { english } else { french }
}
