// The files that the page gives out, each with the day in its name.
import browser
import json
import ./dates
import ./store

pub fn backup() { download(json.encode(store.bank), "unseen") }

pub fn unreadable(text: Str) { download(text, "unseen-unreadable") }

fn download(text: Str, name: Str) {
  Files.download(File([text], "{name}-{dates.day_of(Clock.now())}.json"))
}
