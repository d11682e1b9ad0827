# The parents of some well-known showers. These are samples to try, and not current elements.
comet    1P/Halley          q=0.585978  e=0.967143  i=162.2627  node=58.4201   peri=111.3325
comet    109P/Swift-Tuttle  q=0.959516  e=0.963226  i=113.4538  node=139.3812  peri=152.9822
comet    55P/Tempel-Tuttle  q=0.976428  e=0.905553  i=162.4866  node=235.2710  peri=172.5003
comet    C/1861 G1 Thatcher q=0.9207    e=0.983465  i=79.7733   node=31.8674   peri=213.4496
asteroid 3200 Phaethon      a=1.2714    e=0.8898    i=22.26     node=265.22    peri=322.18
