release Quillpress 1.9
uploads media
903c89ab72c0afdfb598ce98883ab551  index.php
a355f04d2ea922a3752d1d2c4e5db4b0  config.php
6141cc78c5fa74e124fdb15cb7e8f68f  lib/db.php
5e1aea5b678b621ec654f3d3cf950e71  lib/login.php
dd3fe144b7e52a1cff0b3cc0229a26a6  lib/rss.php
24f8ec7722405eba6d0666e5268bf9c6  lib/version.php
cb3d2abbefbc0ee8ba227f7af2897981  media/sample.jpg
1012c48ff62db11e15b18ebe8ca1bb5b  themes/plain.css

release Quillpress 2.0
uploads media
53faea0f041750e25c350119409c1ba7  index.php
a355f04d2ea922a3752d1d2c4e5db4b0  config.php
86e153a5f762f232ff076e515fa1d32c  lib/db.php
ef4bd325bd408ca85f79176fc0d6b381  lib/feed.php
76ed107c5da704ac2c3effaddae3a990  lib/login.php
4b3dc386314c49dd6d3fa124db52b3a6  lib/version.php
8c3f9db5c01666d707986b2e67396440  themes/plain.css
