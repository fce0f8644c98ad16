// Lets tests write "L where L = cons(int, L); M = L". A name begins with a capital letter.
// A label that does too is quoted, as in "pair('T1', L)". A label may have field or case names, as
// in "record<a b>(int, text)".
import scan
import unfolding { Definition, Folded, Term, Tree }

const word_bytes = ascii_set_where(c => c.is_letter() or c.is_digit() or c == '_')

// A term, and the definitions that it may use.
pub data Source { root: Term<Text>, definitions: List<Definition<Text>> }

pub fn Source.tree(self) -> Tree<Text> { unfolding.unfold(@root, @definitions) }

pub fn as_source(folded: Folded<Text>) -> Source {
  Source { root: folded.root, definitions: folded.definitions }
}

pub fn Source.body_of(self, name: Str) -> Term<Text> {
  (@definitions.first_where(each => each.name == name) else panic("it isn't defined")).body
}

// Every term that's written in the source, at any depth.
pub fn Source.terms(self) -> List<Term<Text>> {
  subterms(@root) + @definitions.flat_map(each => subterms(each.body))
}

fn subterms(term: Term<Text>) -> List<Term<Text>> {
  :node(_, arguments) = term else return [term]
  [term] + arguments.flat_map(each => subterms(each))
}

pub fn tree(text: Str) -> Tree<Text> { source(text).tree() }

// Definitions with no root, as in "L = cons(int, L); M = L".
pub fn schema(text: Str) -> List<Definition<Text>> { source("int where {text}").definitions }

pub fn source(text: Str) -> Source { read_source(text, word => word[0] is 'A'..='Z') }

// Reads text as someone would who doesn't know the labels: a bare word is a name if it's defined.
pub fn printed_source(text: Str) -> Source {
  read_source(text, word => text.contains(" {word} = "))
}

fn read_source(text: Str, is_name: fn(Str) -> Bool) -> Source {
  var input = scan.new(text), definitions = List<Definition<Text>>()
  root = read_term(edit input, is_name)
  while input.eat_token("where") or input.eat_token(";") {
    name = input.eat_word(word_bytes)
    input.expect_token("=")
    definitions.push(Definition { name, body: read_term(edit input, is_name) })
  }

  input.expect_end()
  Source { root, definitions }
}

fn read_term(edit input: scan.Scanner, is_name: fn(Str) -> Bool) -> Term<Text> {
  is_quoted = input.eat_token("'")
  word = input.eat_word(word_bytes)
  if is_quoted { input.expect_token("'") }
  if not is_quoted and input.peek() != '(' and is_name(word) { return :name(word) }
  var label: Text = word, arguments = List<Term<Text>>()
  if input.eat("<") {
    label.add("<{input.eat_until('>')}>")
    input.expect_token(">")
  }

  if input.eat_token("(") and not input.eat_token(")") {
    arguments.push(read_term(edit input, is_name))
    while input.eat_token(",") { arguments.push(read_term(edit input, is_name)) }
    input.expect_token(")")
  }

  :node(label, arguments)
}

// Splits "record<a b>" into "record" and its names.
pub fn split_label(label: Str) -> (Text, List<Text>) {
  (kind, rest) = label.cut('<')
  (kind, (rest else "").trim_suffix(">").words().map(name => "{name}"))
}
