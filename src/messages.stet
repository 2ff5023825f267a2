// What the editor says when it can't do something.
import ./chars
import ./document { Document, Refusal }
import ./editor { NoValue }
import ./enclosure { Enclosure }
import ./found_string { Obstacle }
import ./offers { Offer }
import ./opening { Unreadable }
import ./yaml { Misfit }
import ./yaml_block { Chomping }

fn char_name(char: Char) -> Text {
  match char {
    '\'' => "an apostrophe"
    '\n' => "a line break"
    '\t' => "a tab"
    ' ' => "a space"
    '!'..='~' => "'{char}'"
    else => "U+{Int(char).hex(4).upper_ascii()}"
  }
}

fn layer_name(current: Document, depth: Size) -> Text {
  "Layer {depth} ({current.layers[depth - 1].opening.style.title})"
}

pub fn refusal(current: Document, reason: Refusal) -> Text {
  match reason {
    :cannot_hold(depth, char) => "{layer_name(current, depth)} can't hold {char_name(char)}."
    :misfit(depth, misfit) => "{layer_name(current, depth)} {limitation(misfit)}."
    :final_breaks(depth, chomping) => "{layer_name(current, depth)} {ending(chomping)}."
    :inside_expansion(depth) => {
      is_dockers = current.layers[depth - 1].opening.style == :docker_double
      reader = if is_dockers { "Docker" } else { "The shell" }
      "{reader} expands this. Step out of layer {depth} to change it."
    }
    :would_read_differently => "That edit wouldn't decode to what you typed, so it wasn't made."
    :would_change_expansion => "That edit would change what the shell expands, so it wasn't made."
    :reserved_by(around) => "Refused: {objection(around)}"
  }
}

// Says why the innermost string can't become a plain value.
pub fn quotes_stay(current: Document, reason: Refusal) -> Text {
  cause = match reason {
    :cannot_hold(depth, char) if depth == current.depth() =>
      "A YAML plain value can't hold {char_name(char)}."
    :misfit(depth, misfit) if depth == current.depth() => "A YAML plain value {limitation(misfit)}."
    :reserved_by(:here_document(_, _)) => "The here-document would misread that line without them."
    :would_read_differently => "The value wouldn't decode to the same text without them."
    else => refusal(current, reason)
  }

  "The quotes stay. {cause}"
}

pub table no_value(reason: NoValue) -> Str {
  :no_pane   => "Step into a quoted YAML value first."
  :no_quotes => "This value has no quotes to take off."
  :not_yaml  => "The quotes stay. This string isn't read as a YAML value."
  :key       => "The quotes stay. This is a key, and not a value."
  :runs_on   => "The quotes stay. The value would run into the text after it."
}

fn limitation(misfit: Misfit) -> Text {
  match misfit {
    :no_text => "can't be without text"
    :not_a_string => "wouldn't be read as a string"
    :first(char) => "can't start with {char_name(char)}"
    :last(char) => "can't end with {char_name(char)}"
    :within(text) => "can't hold '{chars.to_text(text)}'"
  }
}

table ending(chomping: Chomping) -> Str {
  :clip  => "has to end with just one line break"
  :strip => "can't end with a line break"
  :keep  => "has to end with a line break"
}

fn objection(around: Enclosure) -> Str {
  match around {
    :comment | :block_comment => "that would break the comment that this string is in."
    :docker_instruction(_) =>
      "Docker would misread that. Step out to change the instruction's lines."
    :here_document(_, _) => "the here-document would misread that. Step out to change its lines."
    :yaml_plain(_) => "YAML would misread that in an unquoted value. Step out, and quote the value."
    :yaml_literal_block(_) | :yaml_folded_block =>
      "the YAML block would misread that. Step out to change its lines."
  }
}

pub fn offer(proposal: Offer) -> Text {
  proposal.switches.map(switch => "{switch.style.title} for layer {switch.depth}").join(", and ")
}

pub table obstacle(reason: Obstacle) -> Str {
  :dollar_quotes    => "The editor can't read bash's $'…' strings."
  :in_expanded_text => "A string in backticks or an unquoted here-document can't be opened."
  :disputed_quotes  => "This can't be opened: sh and bash pair the quotes of a $\{…} differently."
  :triple_quotes    => "TOML's triple quotes can't be opened."
  :backtick_escape  => "This file's escape character is the backtick, so only JSON lists open."
}

pub fn unreadable(text: [Char], reason: Unreadable) -> Text {
  match reason {
    :unclosed => "This string has no closing quote."
    :ends_in_expansion | :disputed_expansion =>
      "This string has an expansion that's unclosed or has quotes of its own."
    :misfit(:no_text) => "This value has no text, so it can't be opened."
    :misfit(:not_a_string) => "YAML doesn't read this value as a string, so it can't be opened."
    :misfit(misfit) => "This can't be opened: a YAML value without quotes {limitation(misfit)}."
    :invalid(at) => {
      culprit = if text[at] == '\\' { "an unknown escape" } else { char_name(text[at]) }
      "This string can't be opened: it has {culprit} at {place(text, at)}."
    }
  }
}

pub fn place(text: [Char], at: Size) -> Text {
  "line {text[..at].count(char => char == '\n') + 1}, column {at - chars.line_start(text, at) + 1}"
}
