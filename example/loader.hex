:020000040800F2
:100000000020002009000008FEE700BF00BF00BF7D
:100010006C6F6164657220312E30000000000000BA
:0400000508000000EF
:00000001FF
