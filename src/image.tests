import ./samples { Sketch, read_table, small_policy }

fn with_checksum(contents: [u8]) -> List<u8> {
  concat([contents, crc.crc32(0, contents).le_bytes()])
}

fn expect_round_trip(policy: Policy) {
  read = decode(encode(policy))
  expect read.schema == policy.schema and read.nodes == policy.nodes and read.root == policy.root
}

test "the format, worked by hand" {
  // 17.0, 20.0 and 0.5 are 170, 200 and 5 units, and zigzag doubles the first two.
  temperature = concat([[11], "temperature", [0, 1, 0xd4, 2, 0x90, 3, 5]])
  equipment = concat([[9], "equipment", [1, 2, 4], "idle", [7], "heating"])
  actions = concat([[3, 3], "off", [3], "low", [4], "high"])

  // Seven tests and six targets take three bits each, so a node is three octal digits. They are
  // (1, 2, 1), (6, 1, 3) and (3, 4, 0), which is 0o043_316_121 with the lowest first.
  nodes: List<u8> = [0x51, 0x9c, 0x8d, 0x00]
  expect encode(small_policy())
    == with_checksum(concat(["SAFE", [1, 2], temperature, equipment, actions, [0, 3, 5], nodes]))
  expect_round_trip(small_policy())
}

test "any policy survives a round trip" (sketch: Sketch, picks: List<[u8; 4]>) {
  expect_round_trip(sketch.random_policy(picks))
}

test "the narrowest and the widest tests survive a round trip" {
  single = read_table("input x only\nactions a\nfallback a\nx,actions\nonly,a").schema
  expect_round_trip(Policy.of(single, [], :action(0)) else panic("it's valid"))

  limit = 999_999_999_999_999_999
  wide = read_table("input x -{limit}..{limit}\nactions a b\nfallback b\nx,actions\n0,a").schema
  threshold = each(1, 1 << 32, (1 << 32) + 1, 2 * limit)
  node = Node { input: 0, threshold, below: :action(1), at_least: :action(0) }
  expect_round_trip(Policy.of(wide, [node], :node(0)) else panic("it's valid"))
}

test "an image that's cut short, extended or has any bit flipped is refused" {
  image = encode(small_policy())
  for size in 0..image.size { expect decode(image[..size]) fails _ }
  expect decode(concat([image, [0]])) fails :wrong_checksum
  for bit in 0..8 * image.size {
    var damaged = copy image
    damaged[bit / 8] ^= u8(1) << (bit % 8)
    expect decode(damaged) fails _
  }
}

test "a right checksum doesn't excuse wrong contents" {
  image = encode(small_policy())
  contents = image[..image.size - 4]
  header = contents[..contents.size - 7]
  for size in 5..contents.size {
    expect decode(with_checksum(contents[..size])) fails :malformed
  }

  // Each has the fallback, the node count, the root and the nodes. With one node, a target takes
  // two bits.
  node: u8 = 0b01_10_001
  expect decode(with_checksum(concat([header, [0, 1, 3, node]]))).nodes.size == 1
  ending = each<List<u8>>(
    [3, 1, 3, node],                       // The fallback isn't an action.
    [0, 1, 4, node],                       // The root isn't a node.
    [0, 1, 3, node, 0],                    // There's a byte too many.
    [0, 1, 3, node | 0x80],                // The padding isn't zero.
    [0, 1, 3, 0b01_11_001],                // The node leads to itself.
    [0, 1, 3, 0b01_10_111],                // There's no such test.
    [0, 0xff, 0xff, 0xff, 0x7f, 3, node],  // Most of the nodes are missing.
  )

  expect decode(with_checksum(concat([header, ending]))) fails :malformed
}

test "a changed byte under a right checksum is refused, or gives a policy that works" {
  image = encode(small_policy())
  byte = each<u8>(0, 1, 2, 19, 0x7f, 0x80, 0xff)
  for at in 0..image.size - 4 {
    var contents = copy image[..image.size - 4]
    contents[at] = byte
    policy = decode(with_checksum(contents)) catch _ { continue }
    readings = policy.schema.inputs.map(input => input.value_text(input.level_count() - 1))
    expect policy.decide(readings.map(reading => reading[..])).reason is :tests(_)
  }
}

test "other files and other versions are told apart" {
  expect decode("input x 0..9") fails :not_an_image
  expect decode(with_checksum(concat(["SAFE", [2]]))) fails :unknown_version
}

// A reading at such an end would be too long to read, and would get the fallback though in range.
test "an image whose range ends in a number of 19 digits is refused" {
  most = 999_999_999_999_999_999
  expect decode(image_with_range(-most, most)).schema.inputs[0].level_count() == 2 * most + 1
  too_large = each(most + 1, most + 2, Int.max_value())
  expect decode(image_with_range(0, too_large)) fails :malformed
  expect decode(image_with_range(-too_large, 0)) fails :malformed
}

fn image_with_range(low: Int, high: Int) -> List<u8> {
  var contents = concat(["SAFE", [1, 1, 1], "x", [0, 0]])
  leb128.put_zigzag(edit contents, low)
  leb128.put_zigzag(edit contents, high)
  with_checksum(concat([contents, [1, 1, 1], "a", [0, 0, 0]]))
}
