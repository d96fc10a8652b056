# The words that my customers use. A phrase may have several words.
claim: nibo, nebo, book, booked, sold, mine, want, chai, নিব, নিবো, নেব, নেবো, বুক, চাই, ✅
cancel: cancel, nibo na, nebo na, lagbe na, don't want, বাদ, বাতিল, ক্যান্সেল, নিব না, নিবো না, নেব না, লাগবে না

# These two lists are optional. They leave fewer comments to read by hand.
chat: price, dam, koto, nice, beautiful, sundor, দাম, কত, সুন্দর
ignore: er, is, so, khub, এর, খুব
