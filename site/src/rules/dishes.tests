// The dishes that the tests play, and the joins that several of them try. The tests' answers are
// worked out by hand from these. A dish is a dinner, of sixteen ends, unless its name says
// otherwise.
pub const noodles_of_dish_7 = "1-11 2-4 3-15 5-12 6-8 7-9 10-14 13-16"
pub const noodles_of_lunch_7 = "1-4 2-9 3-8 5-6 7-10"
pub const noodles_of_practice_7 = "1-6 2-5 3-4"

// Like dish 7's noodles, these pairs make one loop with 1-2 3-4…, and two once 5 is joined to 12.
pub const near_miss = "1-16 2-3 4-5 6-7 8-9 10-11 12-13 14-15"

// This has none of dish 7's noodles, and gives the same answers in secret.tests.
pub const noodles_of_dish_116 = "1-6 2-10 3-7 4-16 5-14 8-11 9-15 12-13"

pub const noodles_of_dish_4242 = "1-13 2-11 3-7 4-15 5-9 6-12 8-14 10-16"
pub const noodles_of_lunch_4242 = "1-8 2-10 3-5 4-7 6-9"
pub const noodles_of_practice_4242 = "1-5 2-3 4-6"

// On dish 4242, this makes 2 loops.
pub const opening = "1-9 2-10 3-12 4-11 5-14 6-13 7-8 15-16"

// On lunch 4242, these make 2, 4 and 3 loops.
pub const first_test = "1-2 3-4 5-6 7-9 8-10"
pub const second_test = "1-8 2-10 3-5 4-6 7-9"
pub const third_test = "1-8 2-10 3-4 5-6 7-9"
