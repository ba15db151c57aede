Maintainers of Heron, a made-up kernel
======================================

BUILD SYSTEM
M:	Grace Oduya <grace@example.org>
S:	Maintained
F:	*/Makefile
F:	Makefile
F:	scripts/

FILE SYSTEMS
M:	Femi Adler <femi@example.org>
L:	fs@lists.example.org
S:	Maintained
F:	fs/*
F:	include/fs.h

FLOPPY DRIVER
L:	block@lists.example.org
S:	Orphan
F:	drivers/block/floppy.[ch]

KESTREL ETHERNET
M:	Chen Wei <chen@example.org>
R:	Dana Ruiz <dana@example.org>
S:	Supported
F:	docs/net/kestrel.md
F:	drivers/net/kestrel/
X:	drivers/net/kestrel/firmware/

NETWORKING
M:	Ann Lindqvist <ann@example.org>
L:	net@lists.example.org
S:	Maintained
F:	docs/net/
F:	drivers/net/
F:	include/net*.h
F:	net/
X:	net/radio/
X:	net/wireless/

WIRELESS
M:	Bo Okafor <bo@example.org>
R:	Dana Ruiz <dana@example.org>
L:	wireless@lists.example.org
S:	Maintained
F:	drivers/net/wifi_*.c
F:	net/wireless/
