// The file that holds a frame's pixels. The store never looks inside it.
import server/attachments
import server/store

// Download scripts save files under these names, so none can leave its folder or pass for a flag.
pub type FileName = Text
  where is_file_name(it),
    "must be up to 200 letters, digits or ._:+-, and start with a letter or digit"

fn is_file_name(text: Str) -> Bool {
  1 <= text.size <= 200
    and (text[0].is_letter() or text[0].is_digit())
    and text.bytes.all(byte => byte.is_letter() or byte.is_digit() or "._:+-".has(byte))
}

pub data Upload { name: FileName, file: attachments.File, by: Text, at: Moment }

pub data UploadIndexes { sha256: store.Index<Text> }

pub UploadIndexes is store.Indexes<Text, Upload> {
  fn add_keys(edit self, _id: Text, upload: Upload) { @sha256.add(upload.file.sha256) }
}
