// Packs a policy into an image, and reads one back. FORMAT.md describes the bytes.

import crc
import cursor { Cursor }
import leb128
import cursor/low_bits
import ./decimal { Places, Units }
import ./policy { Node, Policy, Target }
import ./schema { Input, Level, Range, Scale, Schema }

const magic = "SAFE"
const version = 1
const numbers_tag = 0
const labels_tag = 1
const checksum_size = 4

pub table InvalidImage | message: Str {
  not_an_image         | "it isn't an image"
  unknown_version      | "it's in a format that this version can't read"
  wrong_checksum       | "it's damaged: its checksum is wrong"
  malformed            | "it's damaged: its contents don't follow the format"
}

type Width = Int where 0 <= it <= 62
data Widths { test: Width, target: Width }

// Returns none if the inputs have more tests than any table's can.
fn widths_for(schema: Schema, node_count: Size) -> Widths? {
  var test_count = 0
  for input in schema.inputs {
    test_count = try test_count.checked_add(input.level_count() - 1)
  }

  Widths {
    test: try Width.of(bits_to_number(test_count)),
    target: try Width.of(bits_to_number(schema.actions.size + node_count)),
  }
}

fn bits_to_number(count: Int) -> Int { u64(max(count, 1) - 1).bit_width() }

pub fn encode(policy: Policy) -> List<u8> {
  schema = policy.schema
  var out = concat([magic])
  out.push(version)
  leb128.put(edit out, u64(schema.inputs.size))
  for input in schema.inputs { put_input(edit out, input) }
  put_names(edit out, schema.actions)
  for number in [schema.fallback, policy.nodes.size, target_number(schema, policy.root)] {
    leb128.put(edit out, u64(number))
  }

  widths = widths_for(schema, policy.nodes.size) else panic("a table's states fit in 62 bits")
  var bits = low_bits.Writer.append_to(out)
  for node in policy.nodes {
    first_test = schema.inputs[..node.input].sum(input => input.level_count() - 1)
    put_bits(edit bits, first_test + node.threshold - 1, widths.test)
    put_bits(edit bits, target_number(schema, node.below), widths.target)
    put_bits(edit bits, target_number(schema, node.at_least), widths.target)
  }

  var image = bits.finish()
  image.put_le32(crc.crc32(0, image))
  image
}

fn put_input(edit out: List<u8>, input: Input) {
  cursor.put_length_prefixed(edit out, input.name)
  match input.scale {
    :numbers(range) => {
      out.extend([numbers_tag, u8(range.places)])
      leb128.put_zigzag(edit out, range.low)
      leb128.put_zigzag(edit out, range.high)
      leb128.put(edit out, u64(range.step))
    }
    :labels(labels) => {
      out.push(labels_tag)
      put_names(edit out, labels)
    }
  }
}

fn put_names(edit out: List<u8>, names: [Text]) {
  leb128.put(edit out, u64(names.size))
  for name in names { cursor.put_length_prefixed(edit out, name) }
}

// The writer takes at most 32 bits at a time.
fn put_bits(edit bits: low_bits.Writer, value: Int, width: Width) {
  bits.put(value, min(width, 32))
  if width > 32 { bits.put(value >> 32, width - 32) }
}

fn target_number(schema: Schema, target: Target) -> Int {
  match target {
    :action(action) => action
    :node(index) => schema.actions.size + index
  }
}

pub fn decode(image: [u8]) -> Policy fails InvalidImage {
  claim never panics
  claim terminates
  claim if succeeds { has_right_checksum(image) }

  if not image.starts_with(magic) { fail :not_an_image }
  if image.get(magic.size) is some(found) and found != version { fail :unknown_version }
  if not has_right_checksum(image) { fail :wrong_checksum }
  contents = image.slice(magic.size + 1, image.size - checksum_size) else fail :malformed
  read_policy(contents) catch _ { fail :malformed }
}

fn has_right_checksum(image: [u8]) -> Bool {
  end = image.size - checksum_size
  end >= 0 and image.load_le32(end) == crc.crc32(0, image[..end])
}

type Malformed {}

// Lists grow as their items are read, so a false count can't claim memory that the image lacks.
fn read_policy(contents: [u8]) -> Policy {
  var from = cursor.new(contents), inputs = List<Input>()
  for _ in 0..from.varint_size() { inputs.push(read_input(edit from)) }
  actions = read_names(edit from)
  schema = Schema(inputs, actions, from.varint_size())
  node_count = from.varint_size()
  root = to_target(schema, from.varint_size())
  nodes = read_nodes(from.rest, schema, node_count)
  Policy.of(schema, nodes, root) else fail Malformed {}
}

fn read_input(edit from: Cursor) -> Input {
  name = read_name(edit from)
  scale: Scale = match from.u8() {
    image.numbers_tag => :numbers(read_range(edit from))
    image.labels_tag => :labels(read_names(edit from))
    else => fail Malformed {}
  }

  Input { name, scale }
}

fn read_range(edit from: Cursor) -> Range {
  places = Places.of(from.u8()) else fail Malformed {}
  low = Units.of(from.zigzag_varint()) else fail Malformed {}
  high = Units.of(from.zigzag_varint()) else fail Malformed {}
  step = Units.of(from.varint()) else fail Malformed {}
  if not schema.is_range(low, high, step) { fail Malformed {} }
  Range { low, high, step, places }
}

fn read_names(edit from: Cursor) -> List<Text> {
  var names = List<Text>()
  for _ in 0..from.varint_size() { names.push(read_name(edit from)) }
  names
}

fn read_name(edit from: Cursor) -> Text { from.length_prefixed().utf8() else fail Malformed {} }

fn read_nodes(packed: [u8], schema: Schema, count: Size) -> List<Node> {
  widths = widths_for(schema, count) else fail Malformed {}
  var bits = low_bits.reader(packed), nodes = List<Node>()
  for _ in 0..count {
    (input, threshold) = to_test(schema, read_bits(edit bits, widths.test))
    below = to_target(schema, read_bits(edit bits, widths.target))
    at_least = to_target(schema, read_bits(edit bits, widths.target))
    nodes.push(Node { input, threshold, below, at_least })
  }

  if bits.remaining() >= 8 or bits.unsigned(bits.remaining()) != 0 { fail Malformed {} }
  nodes
}

fn read_bits(edit bits: low_bits.Reader, width: Width) -> Int {
  low = bits.unsigned(min(width, 32))
  if width > 32 { low + (bits.unsigned(width - 32) << 32) } else { low }
}

// Returns the input and the threshold.
fn to_test(schema: Schema, number: Int) -> (Size, Level) {
  require number >= 0

  var rest = number
  for i, input in schema.inputs {
    test_count = max(input.level_count() - 1, 0)
    if rest < test_count { return (i, rest + 1) }
    rest -= test_count
  }

  fail Malformed {}
}

fn to_target(schema: Schema, number: Int) -> Target {
  require number >= 0

  if number < schema.actions.size { return :action(number) }
  :node(Size.of(number - schema.actions.size) else fail Malformed {})
}
