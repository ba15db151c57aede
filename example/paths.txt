MAINTAINERS
Makefile
README
docs/intro.md
docs/net/kestrel.md
docs/net/sockets.md
drivers/block/floppy.c
drivers/block/floppy.h
drivers/block/ramdisk.c
drivers/net/Makefile
drivers/net/kestrel/firmware/blob.bin
drivers/net/kestrel/main.c
drivers/net/kestrel/ring.c
drivers/net/loopback.c
drivers/net/wifi_pci.c
drivers/net/wifi_usb.c
fs/Makefile
fs/inode.c
fs/oldfs/super.c
fs/open.c
include/fs.h
include/net.h
include/netdev.h
net/Makefile
net/ipv4/tcp.c
net/ipv4/udp.c
net/radio/ax25.c
net/socket.c
net/wireless/core.c
net/wireless/scan.c
scripts/release.sh
