// Writes a zip archive without compression, which is all that a Word document needs.
import crc { crc32 }

const file_signature = 0x0403_4b50
const index_signature = 0x0201_4b50
const end_signature = 0x0605_4b50
const format_version = 20
const first_day_of_1980 = 0x21

// Each file is a name and its text.
pub fn archive(files: [(Str, Str)]) -> List<u8> {
  var output = List<u8>(), index = List<u8>()
  for (name, text) in files {
    description = describe(name, text)
    index.put_le32(index_signature)
    index.put_le16(format_version)
    index.extend(description)
    index.grow_by(10, 0)  // There's no comment, other disk or attribute.
    index.put_le32(u32(output.size))
    index.extend(name)

    output.put_le32(file_signature)
    output.extend(concat([description, name, text]))
  }

  concat([output, index, ending(files.size, index.size, output.size)])
}

// The part that a file's own header shares with its line in the index.
fn describe(name: Str, text: Str) -> List<u8> {
  var fields = List<u8>()
  fields.put_le16(format_version)
  fields.grow_by(6, 0)  // There's no flag, compression or time of day.
  fields.put_le16(first_day_of_1980)
  fields.put_le32(crc32(0, text))
  fields.put_le32(u32(text.size))
  fields.put_le32(u32(text.size))
  fields.put_le16(u16(name.size))
  fields.put_le16(0)
  fields
}

fn ending(file_count: Int, index_size: Int, index_start: Int) -> List<u8> {
  var fields = List<u8>()
  fields.put_le32(end_signature)
  fields.grow_by(4, 0)  // It's all on one disk.
  fields.put_le16(u16(file_count))
  fields.put_le16(u16(file_count))
  fields.put_le32(u32(index_size))
  fields.put_le32(u32(index_start))
  fields.put_le16(0)
  fields
}
