// Writes a finding for people or for programs. Neither form has a line number, so reordering a log
// within the lateness doesn't change a byte of the output.
import json
import printf
import ./clock { instant_text }
import ./conditions { Bound }
import ./plan { Query }
import ./search { Finding }

pub type Form = text | json

pub fn Form.write(self, finding: Finding, query: Query) -> Text {
  match self {
    :text => as_text(finding, query)
    :json => as_json(finding, query)
  }
}

// A heading, and then each of the match's records as it was logged.
fn as_text(finding: Finding, query: Query) -> Text {
  var heading = match finding.verdict {
    :confirmed => "match {query.name} at {instant_text(finding.found.end)}"
    :undecided(until) => "undecided {query.name} until the logs pass {instant_text(until)}"
  }

  for at, variable in query.variables {
    heading.add(
      "{if at == 0 { ":" } else { "" }} ${variable.name}={variable_json(finding, query, at)}"
    )
  }

  var text = printf.replace_control_chars(heading)
  for record in finding.found.records {
    text.add("\n  {printf.replace_control_chars(record.line.replace("\t", " "))}")
  }

  text
}

// One JSON object, on one line.
fn as_json(finding: Finding, query: Query) -> Text {
  var variables = json.object()
  for at, variable in query.variables {
    variables = variables.raw(variable.name, variable_json(finding, query, at))
  }

  named = json.object().text("query", query.name)
  judged = match finding.verdict {
    :confirmed => named.text("status", "match")
    :undecided(until) => named.text("status", "undecided").text("until", instant_text(until))
  }

  judged.text("end", instant_text(finding.found.end))
    .object("variables", variables)
    .raw_list("records", finding.found.records.map(record => record.line))
    .finish()
}

fn variable_json(finding: Finding, query: Query, variable: Size) -> Text {
  bound = Bound { variables: query.variables, records: finding.found.records }
  bound.value(variable)?.json() else "null"
}
