// What each card network asks of a rebuttal, as rules.json gives it.
import json { Json }
import unicode
import ./letter

// A title has to read back from its heading, or no letter could supply it.
pub type Title = Text where is_title(it), "must be one line of text, with no spaces around it"
pub type Titles = List<Title> where are_titles(it), "must list at least one section, each once"
pub type Days = Int where it >= 0
pub type ByteLimit = Int where it >= 1

pub data Reason {
  title: Text,
  response_days: Days,
  sections: Titles,
  needs_exhibit: List<Text> = [],  // The sections that have to cite an exhibit.
}

pub data Network { max_bytes: ByteLimit, reasons: Map<Text, Reason> }
pub data Rulebook { networks: Map<Text, Network> }

Rulebook is Json

// What a letter for one reason code has to satisfy.
pub data Requirements { reason: Reason, max_bytes: ByteLimit }

fn is_title(text: Str) -> Bool {
  not text.is_blank()
    and not text.has_controls()
    and unicode.trim(text) == text
    and not text.contains(letter.lost_character)
}

fn are_titles(titles: [Title]) -> Bool {
  not titles.is_empty() and Set.of(titles).size == titles.size
}

// A reason code's `needs_exhibit` has a title that isn't one of its sections.
pub data UnknownSection { network: Text, code: Text, title: Text }

pub UnknownSection is Shown {
  fn text(self) -> LogLine {
    "the network {@network}'s reason code {@code} has {@title} in needs_exhibit, but not in sections"
  }
}

spec fn needs_only_its_sections(reason: Reason) -> Bool {
  every title in reason.needs_exhibit {
    any section in reason.sections { section == title }
  }
}

fn unknown_title(reason: Reason) -> Text? {
  claim (result is none) == needs_only_its_sections(reason)

  // `sections.has` would panic on text that isn't a Title.
  reason.needs_exhibit.first_where(title => not reason.sections.any(section => section == title))
}

// Unknown names are refused, so that a misspelled rule can't go unnoticed.
pub fn parse(source: [u8]) -> Rulebook {
  claim if succeeds {
    last json.decode_strict<Rulebook>(source, false, _) returned decoded
      and identical(result, decoded)
  }

  claim if succeeds {
    every _, network in result.networks {
      every _, reason in network.reasons { needs_only_its_sections(reason) }
    }
  }

  book = json.decode_strict<Rulebook>(source)
  for name, network in book.networks {
    for code, reason in network.reasons {
      if unknown_title(reason) is some(title) { fail UnknownSection { network: name, code, title } }
    }
  }

  book
}

pub type LookupError = unknown_network(Text) | unknown_reason(network: Text, code: Text)

pub LookupError is Shown {
  fn text(self) -> LogLine {
    match self {
      :unknown_network(name) => "there is no network {name}"
      :unknown_reason(network, code) => "the network {network} has no reason code {code}"
    }
  }
}

// These are the limit of this network, and the reason that it gives this code.
pub spec fn Rulebook.gives(self, network_name: Str, code: Str, rules: Requirements) -> Bool {
  @networks.get(network_name) is some(network)
    and rules.max_bytes == network.max_bytes
    and network.reasons.get(code) == rules.reason
}

pub fn Rulebook.requirements(self, network_name: Str, code: Str) -> Requirements {
  claim succeeds == (@networks.get(network_name) is some(network) and network.reasons.has(code))
  claim if succeeds { @gives(network_name, code, result) }

  network = @networks.get(network_name) else fail LookupError.unknown_network(network_name)
  reason = network.reasons.get(code) else fail LookupError.unknown_reason(network_name, code)
  Requirements { reason, max_bytes: network.max_bytes }
}
