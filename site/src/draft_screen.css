.class-picker > .row { align-items: end }
label { flex: 0 1 20rem; min-width: 0 }
select { width: 100%; min-width: 0; text-overflow: ellipsis }
