// Hands files to the browser.
import browser

// Excel needs the byte order mark to read the file as UTF-8.
pub fn download_for_people(name: Str, text: Str) { Files.download(File(["\u{feff}{text}"], name)) }
