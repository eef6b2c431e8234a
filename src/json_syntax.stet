// Recognizes one whole JSON document as its bytes go by. Parsing one would take many times its
// size in memory, and this takes a byte for each level of nesting.
import ./json_grammar as grammar { byte_at, is_document, spaces_end }

part proofs/json_syntax

type State =
  | value
  | value_or_close
  | key
  | key_or_close
  | colon
  | after_value
  | string
  | escape
  | hex_digits(left: Int)
  | word(Word, matched: Int)
  | number(NumberPart)
  | invalid

type Word = true_word | false_word | null_word

table spelling(word: Word) -> Str {
  :true_word  => "true"
  :false_word => "false"
  :null_word  => "null"
}

type NumberPart = minus | zero | whole | point | fraction | e | exponent_sign | exponent

table next_part(part: NumberPart, byte: u8) -> NumberPart? {
  :minus                            | '0'        => :zero
  :minus or :whole                  | '0'..='9'  => :whole
  :zero or :whole                   | '.'        => :point
  :point or :fraction               | '0'..='9'  => :fraction
  :zero or :whole or :fraction      | 'e' or 'E' => :e
  :e                                | '+' or '-' => :exponent_sign
  :e or :exponent_sign or :exponent | '0'..='9'  => :exponent
  _                                 | _          => none
}

// `closers` has the bracket that ends each open array or object.
pub type Recognizer { state: State = :value, closers: List<u8> = [], is_in_key: Bool = false }

pub fn Recognizer.new() -> Recognizer {
  claim every text: List<u8> { result.accepts(text, 0) == is_document(text) }

  Recognizer {}
}

// A number with nothing after it isn't whole, since it may have been cut short.
pub fn Recognizer.is_whole(self) -> Bool {
  claim every text: List<u8> { result == @accepts(text, text.size) }

  @state is :after_value and @closers.is_empty()
}

pub fn Recognizer.add(edit self, bytes: [u8]) {
  claim every text: List<u8> {
    every at: Size {
      if appears_at(text, bytes, at) {
        @accepts(text, at + bytes.size) == (old self).accepts(text, at)
      }
    }
  }

  for done, byte in bytes {
    // No byte changes the verdict on the whole text, so at its end the state alone gives that.
    invariant every text: List<u8> {
      every at: Size {
        if appears_at(text, bytes, at) { @accepts(text, at + done) == (old self).accepts(text, at) }
      }
    }

    @state = @next_state(byte)
  }
}

fn Recognizer.next_state(edit self, byte: u8) -> State {
  claim every text: List<u8> {
    every at in 0..text.size {
      if text[at] == byte {
        completes(result, @closers, @is_in_key, text, at + 1) == (old self).accepts(text, at)
      }
    }
  }

  match @state {
    :string => match byte {
      '"' => if @is_in_key { :colon } else { :after_value }
      '\\' => :escape
      else => if byte < ' ' { :invalid } else { :string }
    }
    :escape => if byte == 'u' {
      :hex_digits(4)
    } else if `"\/bfnrt`.bytes.has(byte) {
      :string
    } else {
      :invalid
    }
    :hex_digits(_) if byte.to_digit(16) is none => :invalid
    :hex_digits(left) => if left == 1 { :string } else { :hex_digits(left - 1) }
    :word(word, matched) if byte != spelling(word)[matched] => :invalid
    :word(word, matched) => if matched + 1 == spelling(word).size {
      :after_value
    } else {
      :word(word, matched + 1)
    }
    :number(part) => {
      if next_part(part, byte) is some(next) { return :number(next) }
      if part is :zero | :whole | :fraction | :exponent {
        @between_tokens(:after_value, byte)
      } else {
        :invalid
      }
    }
    else => @between_tokens(@state, byte)
  }
}

fn Recognizer.between_tokens(edit self, state: State, byte: u8) -> State {
  proved require state is not :string | :escape | :hex_digits(_) | :word(_, _) | :number(_)
  claim every text: List<u8> {
    every at in 0..text.size {
      if text[at] == byte {
        completes(result, @closers, @is_in_key, text, at + 1)
          == completes(state, old @closers, old @is_in_key, text, at)
      }
    }
  }

  match (state, byte) {
    (_, ' ' | '\t' | '\n' | '\r') => state
    (:value_or_close | :key_or_close | :after_value, ']' | '}') => {
      if @closers.pop() == byte { :after_value } else { :invalid }
    }
    (:value | :value_or_close, _) => @begin_value(byte)
    (:key | :key_or_close, '"') => {
      @is_in_key = true
      :string
    }
    (:colon, ':') => :value
    (:after_value, ',') => if (@closers.last() else return :invalid) == '}' { :key } else { :value }
    else => :invalid
  }
}

fn Recognizer.begin_value(edit self, byte: u8) -> State {
  proved require byte is not ' ' | '\t' | '\n' | '\r'
  claim every text: List<u8> {
    every at in 0..text.size {
      if text[at] == byte {
        completes(result, @closers, @is_in_key, text, at + 1)
          == closes(old @closers, text, grammar.value_end(text, at))
      }
    }
  }

  @is_in_key = false
  match byte {
    '[' => {
      @closers.push(']')
      :value_or_close
    }
    '{' => {
      @closers.push('}')
      :key_or_close
    }
    '"' => :string
    't' => :word(:true_word, 1)
    'f' => :word(:false_word, 1)
    'n' => :word(:null_word, 1)
    '-' => :number(:minus)
    '0' => :number(:zero)
    '1'..='9' => :number(:whole)
    else => :invalid
  }
}
