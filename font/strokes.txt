# The center lines of a plain Thai alphabet, for a device that has no Thai font of its own.
#
# Each line has a code point, a width and the strokes. A consonant is 100 high. M moves, L draws a
# line and Q a curve, as in SVG, and O draws the loop that a letter starts with. A mark has no
# width, and is placed from the right stem of the letter before it.
E01 70 M5 0 L5 42 Q5 56 22 60 L0 72 Q8 100 38 100 Q70 100 70 66 L70 0
E02 76 O13 85 M13 99 Q44 102 44 76 Q44 64 36 54 Q30 46 30 36 L30 0 L76 0 L76 100
E03 82 O13 76 M0 78 Q0 96 14 100 L28 90 L40 100 Q58 84 42 56 Q36 46 36 36 L36 0 L82 0 L82 100
E04 76 O40 54 M27 52 L12 0 Q0 44 0 64 Q0 100 38 100 Q76 100 76 64 L76 0
E05 76 O40 52 M27 50 L12 0 Q0 44 0 64 Q0 92 20 100 L38 86 L56 100 Q76 92 76 64 L76 0
E06 90 O13 76 M0 78 Q0 96 14 100 L28 90 L40 100 Q58 84 42 56 Q36 46 36 22 O25 13 M30 27 Q66 24 90 0 L90 100
E07 58 O45 87 M58 87 L58 0 L40 0 L0 55
E08 70 O24 48 M37 48 L42 0 L56 0 Q70 24 70 64 Q70 100 36 100 Q10 100 2 80
E09 86 O13 50 M26 50 L26 0 Q46 22 72 27 O75 13 M74 26 L74 66 Q74 100 38 100 Q12 100 4 82
E0A 78 O13 85 M13 99 Q44 102 44 76 Q44 64 36 54 Q30 46 30 36 L30 0 L78 0 L78 50 Q78 64 64 70 Q82 82 88 108
E0B 84 O13 76 M0 78 Q0 96 14 100 L28 90 L40 100 Q58 84 42 56 Q36 46 36 36 L36 0 L84 0 L84 50 Q84 64 70 70 Q88 82 94 108
E0C 116 O18 13 M5 13 L5 42 Q5 56 22 60 L0 72 Q8 100 38 100 Q70 100 70 66 L70 20 O60 13 M66 27 Q96 24 116 0 L116 100
E0D 112 O18 13 M5 13 L5 42 Q5 56 22 60 L0 72 Q8 100 36 100 Q66 100 66 66 L66 0 L112 0 L112 100 O66 -32 M66 -45 Q100 -48 114 -22
E0E 88 O11 13 M24 13 L24 42 Q24 56 40 60 L18 72 Q26 100 56 100 Q88 100 88 66 L88 -48 L46 -24 O36 -35
E0F 88 O11 13 M24 13 L24 42 Q24 56 40 60 L18 72 Q26 100 56 100 Q88 100 88 66 L88 -48 L70 -32 L56 -48 L34 -26 O22 -35
E10 70 O22 38 M35 38 L40 0 L56 0 Q68 20 68 50 Q68 70 0 74 Q8 100 36 100 Q54 100 72 95 O58 -28 M71 -28 L71 -54 L52 -46 L38 -54 L22 -34 O12 -42
E11 98 O13 76 M0 78 Q0 96 14 100 L28 90 L40 100 Q56 84 42 56 Q38 46 38 0 M38 14 Q70 100 86 100 Q98 100 98 80 L98 0
E12 122 O38 52 M48 43 Q36 18 12 0 Q0 44 0 64 Q0 92 20 100 L38 86 L56 100 Q76 92 76 64 L76 20 O66 13 M72 27 Q102 24 122 0 L122 100
E13 122 O18 13 M5 13 L5 42 Q5 56 22 60 L0 72 Q8 100 36 100 Q66 100 66 66 L66 0 Q84 22 108 27 O111 13 M112 26 L112 100
E14 76 O38 54 M48 45 Q36 18 12 0 Q0 44 0 64 Q0 100 38 100 Q76 100 76 64 L76 0
E15 76 O38 52 M48 43 Q36 18 12 0 Q0 44 0 64 Q0 92 20 100 L38 86 L56 100 Q76 92 76 64 L76 0
E16 70 O18 13 M5 13 L5 42 Q5 56 22 60 L0 72 Q8 100 38 100 Q70 100 70 66 L70 0
E17 84 O13 87 M26 87 L26 0 M26 20 Q54 100 70 100 Q84 100 84 80 L84 0
E18 68 M10 50 L10 0 L66 0 L66 46 Q66 68 0 72 Q8 100 36 100 Q54 100 70 95
E19 86 O13 87 M26 87 L26 0 Q46 22 74 27 O77 13 M78 26 L78 100
E1A 82 O13 87 M26 87 L26 0 L82 0 L82 100
E1B 82 O13 87 M26 87 L26 0 L82 0 L82 142
E1C 72 O13 87 M0 87 L0 0 L36 46 L72 0 L72 100
E1D 72 O13 87 M0 87 L0 0 L36 46 L72 0 L72 142
E1E 92 O13 87 M26 87 L28 0 L59 92 L90 0 L92 100
E1F 92 O13 87 M26 87 L28 0 L59 92 L90 0 L92 142
E20 88 O11 13 M24 13 L24 42 Q24 56 40 60 L18 72 Q26 100 56 100 Q88 100 88 66 L88 0
E21 80 O13 87 M26 87 L26 20 O15 13 M20 27 Q56 24 80 0 L80 100
E22 70 O15 87 M2 87 Q2 56 30 52 Q2 48 2 28 L2 0 L70 0 L70 100
E23 56 O34 13 M47 13 L47 50 Q47 68 0 72 Q8 100 32 100 Q45 100 60 95
E24 70 O18 13 M5 13 L5 42 Q5 56 22 60 L0 72 Q8 100 38 100 Q70 100 70 66 L70 -48
E25 70 O15 13 M2 13 Q2 56 28 56 Q52 56 70 0 L70 66 Q70 100 36 100 Q12 100 4 80
E26 88 O11 13 M24 13 L24 42 Q24 56 40 60 L18 72 Q26 100 56 100 Q88 100 88 66 L88 -48
E27 60 O47 13 M60 13 L60 66 Q60 100 30 100 Q8 100 0 80
E28 78 O40 54 M27 52 L12 0 Q0 44 0 64 Q0 100 38 100 Q76 100 76 64 L76 0 M62 82 Q80 92 86 110
E29 88 O13 87 M26 87 L26 0 L84 0 L84 100 O55 56 M55 43 Q86 40 98 62
E2A 72 O15 13 M2 13 Q2 56 28 56 Q52 56 70 0 L70 66 Q70 100 36 100 Q12 100 4 80 M54 76 Q76 86 82 110
E2B 84 O13 87 M26 87 L26 0 M26 18 Q46 58 68 73 O71 87 M68 73 Q84 66 84 50 L84 0
E2C 94 O13 87 M26 87 L28 0 L59 60 L90 0 L92 100 O79 104 M88 112 Q100 116 104 130
E2D 70 O17 50 M4 50 L4 0 L70 0 L70 66 Q70 100 36 100 Q12 100 2 82
E2E 72 O17 44 M4 44 L4 0 L70 0 L70 60 Q70 100 30 100 Q6 100 6 88 Q6 76 30 76 Q68 78 80 110
E2F 62 O13 87 M13 74 Q46 70 62 100 L62 30 Q62 2 34 0
E30 54 O13 78 M13 65 Q44 62 54 86 O13 22 M13 9 Q44 6 54 30
E31 0 O-44 140 M-44 127 Q-4 124 12 148
E32 52 M0 80 Q6 100 26 100 Q52 100 52 68 L52 0
E33 52 O-44 138 M0 80 Q6 100 26 100 Q52 100 52 68 L52 0
E34 0 M0 124 L-66 128 Q-58 150 -36 150 Q-10 150 0 124
E35 0 M0 124 L-66 128 Q-58 150 -36 150 Q-10 150 0 124 L0 158
E36 0 M0 124 L-66 128 Q-58 150 -38 150 Q-16 150 0 124 O-3 148
E37 0 M0 124 L-66 128 Q-60 148 -42 148 Q-16 148 0 124 L0 158 M-20 142 L-20 158
E38 0 O-13 -32 M0 -32 L0 -62
E39 0 O-46 -32 M-33 -32 L-33 -62 L0 -62 L0 -22
E3A 0 M-2 -30 L-2 -32
E40 26 O13 13 M0 13 L0 100
E41 76 O13 13 M0 13 L0 100 O63 13 M50 13 L50 100
E42 46 O35 13 M22 13 L22 108 Q22 130 -16 134 Q-8 162 18 162 Q34 162 50 156
E43 46 O35 13 M22 13 L22 96 Q22 110 32 120 Q40 130 40 140 Q40 164 14 164 Q-8 164 -10 140 O3 136
E44 46 O35 13 M22 13 L22 104 Q22 124 36 162 L10 134 L-14 162
E45 52 M0 80 Q6 100 26 100 Q52 100 52 68 L52 -48
E46 72 O15 68 M2 70 Q2 94 18 100 L36 86 L54 100 Q72 92 72 68 L72 0 Q72 -36 44 -48
E47 0 O-10 134 M-18 124 L-34 136 L-50 124 Q-64 130 -62 144 Q-58 160 -32 160 Q-4 160 4 172
E48 0 M-2 178 L-2 204
E49 0 O-30 202 M-18 198 Q-18 184 -32 176 Q4 174 16 202
E4A 0 O-40 186 M-53 188 Q-52 210 -36 210 L-26 204 L-16 210 Q-2 202 -10 176 Q12 182 16 208
E4B 0 M-6 174 L-6 208 M-24 191 L12 191
E4C 0 O-18 186 M-22 199 Q4 200 12 216
E4D 0 O-10 138
E4E 0 M0 166 Q-30 166 -14 146 Q-40 128 -8 124
E50 72 M36 0 Q0 0 0 38 Q0 76 36 76 Q72 76 72 38 Q72 0 36 0
E51 72 O34 36 M22 40 Q2 20 0 42 Q0 76 36 76 Q72 76 72 38 Q72 0 28 0
E52 84 O42 36 M29 38 Q28 70 44 76 L57 64 L70 76 Q84 70 84 46 L84 0 L2 0 L2 104
E53 80 O17 13 M4 13 Q-4 76 22 76 Q40 76 40 56 L40 34 M40 56 Q40 76 58 76 Q88 76 76 0
E54 76 O46 36 M42 24 L66 0 L34 0 Q0 0 0 38 Q0 74 40 76 Q70 78 78 104
E55 76 O46 36 M42 24 L66 0 L34 0 Q0 0 0 38 Q0 74 40 76 Q70 78 78 104 O32 90
E56 78 O26 20 M18 10 Q26 0 44 0 Q78 0 78 38 Q78 76 44 76 Q28 76 18 64 L0 104
E57 102 O17 13 M4 13 Q-4 76 20 76 L36 62 L52 76 Q70 70 68 0 Q102 4 102 104
E58 80 O64 26 M74 16 Q66 -6 50 4 L36 18 L20 0 Q0 8 0 38 Q0 74 40 76 Q72 78 80 104
E59 88 O17 13 M4 13 Q-4 76 26 76 L56 0 M34 58 L50 76 L64 62 Q84 72 88 104
