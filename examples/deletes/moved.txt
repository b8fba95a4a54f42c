# Ann, offline, deletes a task while bob moves it to save it. Once she knows, she retries.
clients ann bob
ann: create Old
ann: add Old/T
ann: create Keep
settle
offline ann
ann: delete Old/T
ann: delete Old
bob: move Old/T to Keep
settle
crash ann
restart ann
online ann
settle
ann: kept
ann: retry 4
