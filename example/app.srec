S0030000FC
S315080010000020002009100008FEE700BF00BF00BF4F
S315080010103F3F3F3F3F3F3F3F3F3F3F3F617070206D
S30908001020322E33002B
S70508001000E2
