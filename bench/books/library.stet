// Makes up a publisher's house rules and a book of Japanese prose, the same on every run.

import random { Rng }
import tategaki { CharRange, Conditions, Glyph, ConditionalTable, Scope }

pub data Rule { sequence: Text, scope: Scope, glyph: Glyph, conditions: Conditions? = none }

pub fn Rule.add_to(self, edit house: ConditionalTable) {
  if @conditions is some(conditions) {
    house.add_when(@sequence, @scope, @glyph, conditions)
  } else {
    house.add(@sequence, @scope, @glyph)
  }
}

pub data Page { running_head: Text, paragraphs: List<Text> }

// The rules that go and come after ten pages.
pub data Revision { withdrawn: List<Rule>, added: List<Rule> }

pub data Book { rules: List<Rule>, pages: List<Page>, revisions: List<Revision> }

const page_length = 700  // in characters
pub const pages_per_revision = 10
const rules_per_revision = 5

// Each of these has its commonest characters first.
const hiragana =
  "のいたてにとしはなっをかるでがうれらもこだんありまそくすきさつよけおどめわえちせみやばろじほゃず"
    + "ょべげびむひねごへぶふぐぼゆざゅぎぞぜぬづぱぽぴぷぺぁぇぃぉぅ"

const katakana =
  "ンールスイトラリクッアドシタフレカロマコテジプメバィオサグキナチブデムビニウエパャミ"
    + "セュダハズョツモェガベソポネボピケノホァワペギゴザォゲヒヤゼユヘヨゾヌ"

const punctuation = "、。「」―…？！・（）『』〜：；"
const latin = "1203594867aeAiotnSrCsBNlTmPdk"

const vertical_marks = "、。，．：；？！＿￣ー―‐〜～‖｜…‥（）〔〕［］\u{ff5b}\u{ff5d}〈〉《》「」『』【】〖〗〘〙\u{301d}\u{301f}＝゠"
  + "→←↑↓─│┌┐└┘ぁぃぅぇぉっゃゅょゎゕゖァィゥェォッャュョヮヵヶㇰㇱㇲㇳㇴㇵㇶㇷㇸㇹㇺㇻㇼㇽㇾㇿ｟｠〚〛－"

const unit_prefixes =
  " キロ ミリ センチ メガ ギガ マイクロ ナノ デシ ヘクト テラ ピコ 平方 立方 平方キロ 立方センチ"

const units = "メートル グラム リットル ワット トン ヘルツ パスカル カロリー アール バイト ビット ボルト アンペア"
  + " オーム ジュール シーベルト ベクレル ニュートン キュリー ファラド"

const unit_suffixes = "毎秒 毎時 毎平方メートル"

const company_kinds =
  "株式 有限 合同 合資 合名 相互 特定目的 一般社団 一般財団 公益社団 公益財団 医療 学校 宗教"
    + " 社会福祉 独立行政 国立大学 特定非営利活動"

const company_endings = "会社 法人 会社御中 法人御中"
const run_marks = "―…‥！？〜・─＝＊"

// Draws characters by Zipf's law, so that the first few are far more frequent than the rest.
type Ranked { chars: List<Char>, totals: List<F64> }

fn Ranked.new(take chars: List<Char>, flatness: F64) -> Ranked {
  var total = 0.0
  totals = List.filled_by(chars.size, rank => {
    total += 1.0 / (F64(rank) + flatness)
    total
  })

  Ranked { chars, totals }
}

fn Ranked.draw(self, edit rng: Rng) -> Char {
  point = rng.float() * @totals[@totals.size - 1]
  @chars[@totals.partition_point(total => total < point)]
}

// `words` are the sequences of some rules, which the prose uses now and then.
type Writer {
  rng: Rng,
  hiragana: Ranked,
  kanji: Ranked,
  katakana: Ranked,
  punctuation: Ranked,
  latin: Ranked,
  words: List<Text>,
}

// Adds a run of one script. The weights and lengths give prose that has about 55% hiragana, 27%
// kanji, 10% punctuation, 6% katakana, and 2% digits and Latin letters. A rule of several
// characters matches about once in 100 characters.
fn Writer.add_run(edit self, edit text: Text) {
  (script, length) = match @rng.below(1000) {
    0..=394 => (@hiragana, @rng.between(1, 4))
    395..=708 => (@kanji, @rng.between(1, 2))
    709..=888 => (@punctuation, 1)
    889..=914 => (@katakana, @rng.between(2, 5))
    915..=936 => (@latin, @rng.between(1, 2))
    937..=945 => return text.add("{@kanji.draw(edit @rng)}\u{e0100}")
    946..=949 => return text.add(@words[@rng.below(@words.size)])
    else => (@hiragana, 1)
  }

  for _ in 0..length { text.push_char(script.draw(edit @rng)) }
}

fn Writer.prose(edit self, length: Size) -> Text {
  var text = "", count = 0
  while count < length {
    before = text.size
    @add_run(edit text)
    count += text[before..].char_count()
  }

  text.first_chars(length)
}

fn Writer.page(edit self) -> Page {
  var paragraphs = List<Text>(), left = page_length
  while left >= 10 {
    length = min(@rng.between(10, 300), left)
    paragraphs.push(@prose(length))
    left -= length
  }

  Page { running_head: @prose(@rng.between(16, 24)), paragraphs }
}

// Returns unit words, company forms and runs of marks, of 2 to 16 characters.
fn make_words(edit rng: Rng) -> List<Text> {
  var words = Set<Text>()
  for unit in units.words() {
    for prefix in unit_prefixes.split(' ') { words.add(prefix + unit) }
    for suffix in unit_suffixes.words() { words.add(unit + suffix) }
  }

  for kind in company_kinds.words() {
    words.add("（{kind.first_chars(1)}）")
    for ending in company_endings.words() { words.add(kind + ending) }
  }

  marks = run_marks.char_list()
  for mark in marks {
    for length in 2..=8 { words.add("{mark}".repeat(length)) }
  }

  for length in 9..=16 { words.add("―".repeat(length)) }
  while words.size < 640 {
    words.add(List.filled_by(rng.between(2, 4), _ => "{marks[rng.below(marks.size)]}").join(""))
  }

  words.keys()
}

// Returns 13,000 kanji in no order, of which the last 300 are outside the Basic Multilingual Plane.
fn make_kanji(edit rng: Rng) -> List<Char> {
  rng.sample(List.filled_by(20_902, n => Char(u32(0x4e00 + n))), 12_700)
    + rng.sample(List.filled_by(42_000, n => Char(u32(0x2_0000 + n))), 300)
}

fn make_rules(edit rng: Rng, kanji: [Char], words: [Text]) -> List<Rule> {
  var rules = List<Rule>()
  for mark in vertical_marks.chars { add_rule(edit rules, "{mark}", :vertical) }
  for pair in 0..100 { add_rule(edit rules, pair.zero_pad(2), :vertical) }
  for rank, char in kanji {
    add_rule(edit rules, "{char}\u{e0100}", :general)
    if rank % 13 == 0 { add_rule(edit rules, "{char}\u{e0101}", :general) }
  }

  for word in words {
    kind = rng.below(4)
    if kind != 0 { add_rule(edit rules, word, :vertical) }
    if kind <= 1 { add_rule(edit rules, word, :general) }
  }

  rules
}

fn add_rule(edit rules: List<Rule>, sequence: Str, scope: Scope) {
  rules.push(Rule { sequence, scope, glyph: u32(200_000 + rules.size) })
}

// Each revision withdraws rules for words and for kanji. It brings back the words that the last one
// withdrew, and adds new variants of kanji.
fn make_revisions(edit rng: Rng, rules: [Rule], kanji: [Char], count: Size) -> List<Revision> {
  words = rng.sample(rules.last_items(700), 2 * count + 2)
  variants = rng.sample(rules[300..14_000], 3 * count)
  List.filled_by(count, n => Revision {
    withdrawn: words[2 * n + 2..2 * n + 4].list() + variants[3 * n..3 * n + 3].list(),
    added: words[2 * n..2 * n + 2].list() + List.filled_by(rules_per_revision - 2, k => Rule {
      sequence: "{kanji[3 * n + k]}\u{e0102}",
      scope: :general,
      glyph: u32(300_000 + 3 * n + k),
    }),
  })
}

pub fn make_book(page_count: Size = 500) -> Book {
  var rng = random.new(1)
  kanji = make_kanji(edit rng)
  words = make_words(edit rng)
  rules = make_rules(edit rng, kanji, words)
  revisions = make_revisions(edit rng, rules, kanji, page_count / pages_per_revision)
  var writer = Writer {
    rng,
    hiragana: Ranked.new(hiragana.char_list(), 6.0),
    kanji: Ranked.new(kanji[..4000].list(), 10.0),
    katakana: Ranked.new(katakana.char_list(), 6.0),
    punctuation: Ranked.new(punctuation.char_list(), 0.3),
    latin: Ranked.new(latin.char_list(), 3.0),
    words,
  }

  Book { rules, pages: List.filled_by(page_count, _ => writer.page()), revisions }
}

// Joins two digits only if they stand alone, and a unit only if it's a whole word after a number.
pub fn Book.add_conditions(edit self) {
  for edit rule in @rules { rule.add_conditions() }
  for edit revision in @revisions {
    for edit rule in revision.added { rule.add_conditions() }
  }
}

fn Rule.add_conditions(edit self) {
  digits: List<CharRange> = [CharRange('0', '9')]
  if @sequence.bytes.all(byte => byte.is_digit()) {
    @conditions = Conditions { before: :except(digits), after: :except(digits) }
  } else if units.words().any(unit => @sequence.contains(unit)) {
    @conditions = Conditions { before: :only(digits), after: :except([CharRange('ァ', 'ー')]) }
  }
}
