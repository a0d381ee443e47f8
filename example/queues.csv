name,    max_time,   memory_per_node, cpus_per_node, max_nodes, open
short,   4:00:00,    64G,             32,            4,         yes
normal*, 2-00:00:00, 128G,            32,            16,        yes
long,    7-00:00:00, 128G,            32,            4,         yes
bigmem,  1-00:00:00, 1T,              64,            1,         yes
gpu,     1-00:00:00, 256G,            48,            2,         no
