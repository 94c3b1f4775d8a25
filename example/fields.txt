# name   address     type
serial   0x08001010  text:12
gain     0x0800FC00  u16le  scale=32768
offset   0x0800FC02  i16le
drift    0x0800FC04  f32le
cal_crc  0x0800FC08  crc32le  range=0x0800FC00-0x0800FC07
