title: Linux 6.12
kernel: /vmlinuz-6.12
initrd: /initrd-6.12.img
cmdline: root=/dev/sda2 ro ramdisk=65536 acpi_osi="Windows 2020" loglevel=4
