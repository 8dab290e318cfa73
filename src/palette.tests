expect color_of(Pixel {}) == [13, 14, 28]
expect color_of(Pixel { ink: 10.0, ink_times_shade: 0.0 }) == [255, 214, 110]
expect color_of(Pixel { ink: 10.0, ink_times_shade: 10.0 }) == [96, 232, 226]
expect color_of(Pixel { ink: 10.0, ink_times_shade: 5.0 }) == [214, 123, 189]
