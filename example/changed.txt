drivers/block/floppy.c
drivers/net/kestrel/ring.c
net/ipv4/tcp.c
net/socket.c
net/wireless/scan.c
