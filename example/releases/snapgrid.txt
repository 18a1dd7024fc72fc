release Snapgrid 1.0
6b7e5673741a9f55eb071b606f8e9f6e  snapgrid.php
5d40a0e5908dc00d53e0d25edeb52f5b  grid.js
16af324054c111904fb0b6e52616332d  grid.css

release Snapgrid 1.1
dc6fe6a5b860d5f42d3c27c6b58bbb6b  snapgrid.php
5d40a0e5908dc00d53e0d25edeb52f5b  grid.js
16af324054c111904fb0b6e52616332d  grid.css

release Snapgrid 2.0
43db13c2f1f3ef934e478e0d2b36d131  snapgrid.php
fe5235f15bce95770059e7de9935f5f3  grid.js
addd31e445df9ea3db7e95d305be4f3e  grid.css
