// A child's print alphabet, as pencil strokes. The baseline is at y = 20, small letters reach up to
// 10, and tall ones to 3.

pub data Letter { width: Int, strokes: Text }

pub fn shape_of(char: Char) -> Letter? {
  (width, strokes) = try outline(char)
  Letter { width, strokes }
}

table outline(char: Char) -> (Int, Text)? {
  'a'  => (9, "M7.5 12C5 8 0 11 0 16C0 21 6 21 7.5 15M7.6 10Q7.2 17 9 20")
  'b'  => (8, "M.5 3L.3 20M.5 14C3 8 8 10 8 15C8 20 3 21.5 .5 18.5")
  'c'  => (7, "M7 11.5C4 8.5 0 11 0 15.5C0 20 4 21 7 18.5")
  'd'  => (9, "M7.5 13C5 8.5 0 11 0 16C0 21 6 21 7.5 16M8 3Q7.2 14 8.4 20")
  'e'  => (8, "M.3 15.5L7.5 14C7 8 0 9 0 15C0 20.5 5 21 7.7 18.5")
  'f'  => (7, "M7.5 4.5C5 1.5 2.5 4 2.6 8L2.8 20M0 11L6.5 10.5")
  'g'  => (8, "M7.5 12C5 8 0 11 0 15.5C0 21 6 20 7.5 15M7.6 10L7.6 22C7.5 28 2 27.5 .5 24.5")
  'h'  => (8, "M.5 3L.3 20M.5 15C3 8.5 7.5 9 7.5 14L7.8 20")
  'i'  => (2, "M1 10.5L1.1 20M.9 5.6L1.2 6.1")
  'j'  => (4, "M3 10.5L3.2 23C3 27.5 0 27 -1.5 25M2.9 5.6L3.2 6.1")
  'k'  => (7, "M.5 3L.4 20M6.5 10L.7 15.2L7 20")
  'l'  => (2, "M1.1 3Q.6 12 1.2 20")
  'm'  => (12, "M.3 10L.4 20M.5 14C2 9 6 9 6 13.5L6 19.5M6 14C8 9 11.5 9 11.6 14L11.9 20")
  'n'  => (8, "M.3 10L.5 20M.5 15C3 8.5 7.3 9 7.4 14L7.7 20")
  'o'  => (8, "M4.5 10C-1 10 -1.5 20 4 20C9.5 20 9.5 10 3.5 10.3")
  'p'  => (8, "M.4 10L.6 27M.5 13.5C3 8 8 10 8 14.5C8 20 3 21 .6 18.5")
  'q'  => (9, "M7.5 12C5 8 0 11 0 15.5C0 21 6 20 7.5 15M7.6 10L7.4 27L10 24.5")
  'r'  => (6, "M.4 10L.6 20M.6 15C2 10 4.5 9 6.5 11")
  's'  => (7, "M6.3 11C3 8.5 -1.5 12 2 14.3L5 15.7C9 18.5 3 22 0 18.7")
  't'  => (7, "M3 5L2.9 17Q3 21 6.3 19.4M0 10.7L6.5 10.2")
  'u'  => (8, "M.3 10L.3 16C.5 22 6 20.5 7.2 15M7.2 10Q7 16 8 20")
  'v'  => (8, "M0 10L3.8 20L7.7 10")
  'w'  => (12, "M0 10L2.8 20L6 12L9 20L12 10")
  'x'  => (7, "M0 10.3L7 20M7 10L0 20")
  'y'  => (8, "M0 10L4 19.5M8 10Q5 19 1.5 27")
  'z'  => (7, "M.3 10.5L7 10.2L0 20L7.4 19.7")
  'A'  => (11, "M0 20L5.5 3L11 20M2 14.3L9 13.7")
  'I'  => (7, "M3.5 3.3L3.4 20M0 3.5L7 3M0 20L7 19.8")
  'J'  => (9, "M7 3.3L7 15C7 22 .5 21 0 16.5M3 3.5L10.5 3")
  'M'  => (13, "M0 20L1.2 3L6.5 15L11.8 3L13 20")
  'N'  => (10, "M.3 20L.5 3L9.6 20L10 3")
  'O'  => (12, "M6.5 3C-2 3 -2 20 6 20C14 20 14 3 5 3.4")
  'R'  => (10, "M.5 20L.5 3.5C11 1 11 12 1 12L9.5 20")
  'S'  => (9, "M8.5 5C4 0 -3 6 2.5 10.3L6.5 12.5C12.5 17 4 23.5 0 17.7")
  'T'  => (10, "M5 3.4L5.1 20M-.5 3.7L11 3")
  'Y'  => (9, "M0 3L4.8 11.5L10 3M4.8 11.5L4.7 20")
  '0'  => (9, "M5 3.5C-1.5 3.5 -1.5 20 4.5 20C10.5 20 10.5 3.5 4 3.8")
  '1'  => (5, "M0 6.5L3.5 3.5L3.4 20")
  '2'  => (9, "M.5 7C2 1.5 9.5 3 8 9C7 13 3 16 0 20L9.2 19.6")
  '3'  => (9, "M.7 5.5C6 .5 12 8 3.5 11C12 12 9 24 0 18.3")
  '4'  => (10, "M2 3.5L.2 13.5L10 13M7.3 3.5L7.2 20")
  '5'  => (9, "M8.5 3.5L1.6 3.8L1 11C11 7 11.5 24.5 0 18.5")
  '6'  => (9, "M7 3.5C0 6 -2 20 4.5 20C10.5 20 10 8 .7 14")
  '7'  => (9, "M0 4L9 3.6Q5 12 3.2 20")
  '8'  => (9, "M7.8 5.5C5 .5 -3.5 6 4.5 11.3C11 15.5 8.5 20 4.3 20C-.5 20 -1 15 4.5 11.2Q8.5 8 7.8 5.5")
  '9'  => (9, "M8.3 5.5C4 .5 -2 6.5 1 10.7C3.5 13.5 7.5 11 8.4 6M8.5 4L7.7 20")
  '.'  => (2, "M.7 19.3L1.3 19.5L.9 20Z")
  ','  => (2, "M1.5 19Q1.7 21.5 0 23")
  '!'  => (3, "M1.7 3L1.4 15M1.3 19.4L1.5 20")
  '/'  => (7, "M7 2.5L0 21.5")
  '+'  => (9, "M0 12.7L9 12.3M4.5 8L4.6 17")
  '-'  => (7, "M0 12.7L7 12.3")
  '='  => (9, "M.2 10.3L8.7 10M0 15L9 14.8")
  '×'  => (8, "M0 8.5L8 17M8 8.3L.2 17")
  '÷'  => (10, "M0 12.6L10 12.3M4.8 7.5L5.2 8M4.8 17L5.2 17.5")
  '<'  => (8, "M8 7.5L0 12.7L8 17.5")
  '>'  => (8, "M0 7.5L8 12.5L0 17.5")
  else => none
}
