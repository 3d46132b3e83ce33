// Hands files to the browser.
import browser

// Excel needs the byte order mark to read the file as UTF-8.
pub fn download_for_people(name: Str, text: Str) { Files.download(File(["\u{feff}{text}"], name)) }

// A program could take a byte order mark for part of the first heading.
pub fn download_for_programs(name: Str, text: Str) { Files.download(File([text], name)) }
