92eb5ffee6ae2fec3ad71c777531578f  ./backup.sql
58d2c10b59cebff7375954ae7d104cb7  ./www/config.php
53faea0f041750e25c350119409c1ba7  ./www/index.php
86e153a5f762f232ff076e515fa1d32c  ./www/lib/db.php
5e1aea5b678b621ec654f3d3cf950e71  ./www/lib/login.php
dd3fe144b7e52a1cff0b3cc0229a26a6  ./www/lib/rss.php
24f8ec7722405eba6d0666e5268bf9c6  ./www/lib/version.php
aa8188c4cf748923d2603b6731000e40  ./www/lib/x.php
958b37acad26626d05f33c743b9c0a04  ./www/media/2019/cat.jpg
cb3d2abbefbc0ee8ba227f7af2897981  ./www/media/sample.jpg
a355f04d2ea922a3752d1d2c4e5db4b0  ./www/old/config.php
903c89ab72c0afdfb598ce98883ab551  ./www/old/index.php
6141cc78c5fa74e124fdb15cb7e8f68f  ./www/old/lib/db.php
5e1aea5b678b621ec654f3d3cf950e71  ./www/old/lib/login.php
dd3fe144b7e52a1cff0b3cc0229a26a6  ./www/old/lib/rss.php
24f8ec7722405eba6d0666e5268bf9c6  ./www/old/lib/version.php
cb3d2abbefbc0ee8ba227f7af2897981  ./www/old/media/sample.jpg
16af324054c111904fb0b6e52616332d  ./www/plugins/snapgrid/grid.css
5d40a0e5908dc00d53e0d25edeb52f5b  ./www/plugins/snapgrid/grid.js
5deec07cf9034b6c1d68af0e84094fff  ./www/plugins/snapgrid/snapgrid.php
58a72030be5f21dedd087a39020ce011  ./www/themes/plain.css
