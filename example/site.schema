# NAME          KIND
root            text
ro              flag
rw              flag
quiet           flag
console         text
loglevel        int 0..7
panic           int -1..3600
rd.shell        optional bool
nosmt           optional enum force
acpi_osi        enum Linux "Windows 2020"
ramdisk_size    int 0..0x400000

# Old names
ramdisk         alias ramdisk_size

# Let what follows -- through to init.
--              unchecked
