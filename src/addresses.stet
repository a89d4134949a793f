// Where a replay's pages are, and the bar that leads between a link's views.
import markup

pub fn of_replay(id: Str) -> Href { "/replays/{id}" }

// `sheet` is what the view's spreadsheet is called.
pub table View | label: Str | sheet: Str {
  steps        | "Steps"    | "events"
  frames       | "Frames"   | "frames"
  gaps         | "Gaps"     | "gaps"
}

pub data LinkAddress { replay_id: Text, name: Text }

pub fn LinkAddress.page(self, view: View) -> Href {
  link: Href = "{of_replay(@replay_id)}/links/{@name}"
  if view is :steps { link } else { "{link}/{view.name}" }
}

pub fn LinkAddress.sheet(self, view: View) -> Href { "{@page(:steps)}/{view.sheet}.csv" }

// Returns a link to a view, with no settings.
pub fn LinkAddress.anchor(self, view: View) -> Html { "<a href=\"{@page(view)}\">{view.label}</a>" }

// Returns the bar at the top of the `shown` view. `query` has the settings that its download keeps.
pub fn LinkAddress.bar(self, shown: View, query: Str = "") -> Html {
  // A link to the frames or the gaps drops their settings, but the steps have none to drop.
  views = View.all.filter(view => not (view is :steps and shown is :steps))
  anchors: List<Html> = views.map(view => "{@anchor(view)}\n")
  download = "{@sheet(shown)}{query}"
  """
    <nav><a href="{of_replay(@replay_id)}">All links of this capture</a>
    {anchors}<a href="{download}">Download the {shown.sheet} (CSV)</a></nav>
    """
}
