{
  "deps/extra/data_table/data_table.Say.table_search: Search": "Cari",
  "deps/extra/data_table/data_table.Say.table_filter: Filter by {column}": "Saring menurut {column}",
  "deps/extra/data_table/data_table.Say.table_filter_in_use: Filter by {column} ({count, number})": "Saring menurut {column} ({count, number})",
  "deps/extra/data_table/data_table.Say.table_yes: Yes": "Ya",
  "deps/extra/data_table/data_table.Say.table_no: No": "Tidak",
  "deps/extra/data_table/data_table.Say.table_number: {n, number}": "{n, number}",
  "deps/extra/data_table/data_table.Say.table_reset: Reset": "Atur ulang",
  "deps/extra/data_table/data_table.Say.table_columns: Columns": "Kolom",
  "deps/extra/data_table/data_table.Say.table_resize: Resize {column}": "Ubah lebar {column}",
  "deps/extra/data_table/data_table.Say.table_sort: Sort by": "Urutkan menurut",
  "deps/extra/data_table/data_table.Say.table_unsorted: Default order": "Urutan bawaan",
  "deps/extra/data_table/data_table.Say.table_ascending: {column}, ascending": "{column}, menaik",
  "deps/extra/data_table/data_table.Say.table_descending: {column}, descending": "{column}, menurun",
  "deps/extra/data_table/data_table.Say.table_sort_rank: {column}, sort {rank, number}": "{column}, urutan {rank, number}",
  "deps/extra/data_table/data_table.Say.table_blank: (blank)": "(kosong)",
  "deps/extra/data_table/data_table.Say.table_loading: Loading…": "Memuat…",
  "deps/extra/data_table/data_table.Say.table_no_rows: Nothing here yet": "Belum ada isi",
  "deps/extra/data_table/data_table.Say.table_no_matches: No results": "Tidak ada hasil",
  "deps/extra/data_table/data_table.Say.table_no_matches_hint: Try other words, or fewer filters.": "Coba kata lain, atau kurangi saringan.",
  "deps/extra/data_table/data_table.Say.table_clear_filters: Clear filters": "Hapus saringan",
  "deps/extra/data_table/data_table.Say.table_select_row: Select {row}": "Pilih {row}",
  "deps/extra/data_table/data_table.Say.table_select_page: Select all rows shown": "Pilih semua baris yang tampil",
  "deps/extra/data_table/data_table.Say.table_select_all: Select all {total, number}": "Pilih semua {total, number}",
  "deps/extra/data_table/data_table.Say.table_selected: {count, number} of {total, number} selected": "{count, number} dari {total, number} dipilih",
  "deps/extra/data_table/data_table.Say.table_clear_selection: Clear selection": "Batalkan pilihan",
  "deps/extra/data_table/data_table.Say.table_showing: {first, number}–{last, number} of {total, number}": "{first, number}–{last, number} dari {total, number}",
  "deps/extra/data_table/data_table.Say.table_page_size: Rows per page": "Baris per halaman",
  "site/src/words.Say.title: Teak Log Sale Tally": "Hitung Jual Jati",
  "site/src/words.Say.undo: Undo": "Urungkan",
  "site/src/words.Say.redo: Redo": "Ulangi",
  "site/src/words.Say.screens: Screens": "Halaman",
  "site/src/words.Say.unreadable: The sale that was saved here can't be read, so this is the example.": "Penjualan yang tersimpan di sini tidak terbaca, jadi yang tampil adalah contoh.",
  "site/src/words.Say.changed_elsewhere: The sale was changed in another tab, so your last change wasn't made.": "Penjualan ini diubah di tab lain, jadi perubahan terakhir Anda tidak diterapkan.",
  "site/src/words.Say.picture_of: Drawing of {name}": "Gambar {name}",
  "site/src/words.Say.grade: Grade {letter}": "Mutu {letter}",
  "site/src/words.Say.rejected: Rejected": "Ditolak",
  "site/src/words.Say.waste: Waste": "Sisa",
  "site/src/words.Say.still_to_cut: Still to cut": "Masih perlu dipotong",
  "site/src/words.Say.slight_bend: Slight bend": "Agak bengkok",
  "site/src/words.Say.sharp_bend: Sharp bend": "Bengkok tajam",
  "site/src/words.Say.surface_rot: Surface rot": "Lapuk luar",
  "site/src/words.Say.heart_rot: Heart rot": "Busuk hati",
  "site/src/words.Say.logs_length: {length} of logs": "{length} gelondong",
  "site/src/words.Say.sawdust_length: {length} of saw cuts": "{length} termakan gergaji",
  "site/src/words.Say.waste_length: {length} of waste": "{length} sisa",
  "site/src/words.Say.tools: What a press on the trunk does": "Yang terjadi saat batang ditekan",
  "site/src/words.Say.cut_tool: Cut": "Potong",
  "site/src/words.Say.cutting_hint: Drag a red mark to move a cut, or press on the wood to add one. While a mark is held or selected, green bars show where it would pay best.": "Geser tanda merah untuk memindahkan potongan, atau tekan kayunya untuk menambah. Selama tanda dipegang atau dipilih, grafik hijau menunjukkan letak yang paling untung.",
  "site/src/words.Say.marking_hint: Drag along the trunk to mark where it is.": "Geser di sepanjang batang untuk menandai letaknya.",
  "site/src/words.Say.cut_number: Cut {number}": "Potongan {number}",
  "site/src/words.Say.take_away_cut: Take away cut {number}": "Buang potongan {number}",
  "site/src/words.Say.number_needed: {field}: type a number from {least} to {most} ({unit}).": "{field}: ketik angka dari {least} sampai {most} ({unit}).",
  "site/src/words.Say.girths: Girths": "Keliling",
  "site/src/words.Say.girths_hint: Tape the trunk at both ends, and wherever its shape changes.": "Ukur kedua ujung batang, dan setiap tempat bentuknya berubah.",
  "site/src/words.Say.from_butt: From the butt": "Dari pangkal",
  "site/src/words.Say.girth: Girth": "Keliling",
  "site/src/words.Say.butt: Butt": "Pangkal",
  "site/src/words.Say.top: Top": "Ujung",
  "site/src/words.Say.trunk_length: Length of the trunk": "Panjang batang",
  "site/src/words.Say.place_of_girth: Place of girth {number}": "Letak keliling {number}",
  "site/src/words.Say.girth_at: Girth at {place}": "Keliling di {place}",
  "site/src/words.Say.remove_girth: Remove the girth at {place}": "Hapus keliling di {place}",
  "site/src/words.Say.new_girth_place: Place of a new girth": "Letak keliling baru",
  "site/src/words.Say.new_girth: New girth": "Keliling baru",
  "site/src/words.Say.add_girth: Add this girth": "Tambahkan keliling ini",
  "site/src/words.Say.girths_out_of_order: A measurement has to stay between the ones above and below it.": "Letak ukuran harus tetap di antara ukuran sebelum dan sesudahnya.",
  "site/src/words.Say.defects: Bends and rot": "Bengkok dan busuk",
  "site/src/words.Say.defects_hint: A log takes the grade of the worst one that lies in it, even partly.": "Mutu gelondong mengikuti cacat terburuk yang ada di dalamnya, walau hanya sebagian.",
  "site/src/words.Say.kind: Kind": "Jenis",
  "site/src/words.Say.from: From": "Dari",
  "site/src/words.Say.to: To": "Sampai",
  "site/src/words.Say.kind_of_defect: Kind of defect {number}": "Jenis cacat {number}",
  "site/src/words.Say.start_of_defect: Start of defect {number}": "Awal cacat {number}",
  "site/src/words.Say.end_of_defect: End of defect {number}": "Akhir cacat {number}",
  "site/src/words.Say.remove_defect: Remove defect {number}": "Hapus cacat {number}",
  "site/src/words.Say.new_defect_kind: Kind of a new defect": "Jenis cacat baru",
  "site/src/words.Say.new_defect_start: Start of a new defect": "Awal cacat baru",
  "site/src/words.Say.new_defect_end: End of a new defect": "Akhir cacat baru",
  "site/src/words.Say.add_defect: Add this defect": "Tambahkan cacat ini",
  "site/src/words.Say.defect_off_trunk: A defect has to end after it starts, and within the trunk's {length}.": "Akhir cacat harus sesudah awalnya, dan masih dalam panjang batang {length}.",
  "site/src/words.Say.cuts: Cuts": "Potongan",
  "site/src/words.Say.cuts_hint: Type one to the centimetre.": "Ketik sampai ke sentimeter.",
  "site/src/words.Say.place_of_cut: Place of cut {number}": "Letak potongan {number}",
  "site/src/words.Say.remove_cut: Remove cut {number}": "Hapus potongan {number}",
  "site/src/words.Say.new_cut: Place of a new cut": "Letak potongan baru",
  "site/src/words.Say.add_cut: Add this cut": "Tambahkan potongan ini",
  "site/src/words.Say.cut_off_trunk: A cut has to be inside the trunk's {length}, where there isn't one already.": "Potongan harus di dalam panjang batang {length}, di tempat yang belum dipotong.",
  "site/src/words.Say.trunks: Trunks": "Batang",
  "site/src/words.Say.trunk: Trunk": "Batang",
  "site/src/words.Say.add_trunk: Add a trunk": "Tambah batang",
  "site/src/words.Say.new_trunk: A new trunk": "Batang baru",
  "site/src/words.Say.new_trunk_hint: Start with its two ends. You can add more girths afterward.": "Mulailah dari kedua ujungnya. Keliling lain bisa ditambahkan nanti.",
  "site/src/words.Say.name: Name": "Nama",
  "site/src/words.Say.length: Length": "Panjang",
  "site/src/words.Say.butt_girth: Girth at the butt": "Keliling pangkal",
  "site/src/words.Say.top_girth: Girth at the top": "Keliling ujung",
  "site/src/words.Say.add: Add": "Tambah",
  "site/src/words.Say.cancel: Cancel": "Batal",
  "site/src/words.Say.trunk_name: Name of the trunk": "Nama batang",
  "site/src/words.Say.trunk_name_needed: Give the trunk a name that no other trunk has.": "Beri nama yang belum dipakai batang lain.",
  "site/src/words.Say.remove_trunk: Remove this trunk": "Hapus batang ini",
  "site/src/words.Say.trunk_removed: {name} was removed. Undo brings it back.": "{name} dihapus. Tekan Urungkan untuk mengembalikannya.",
  "site/src/words.Say.lost_beyond_top: {name} lost what was marked beyond its new top. Undo brings it back.": "Tanda pada {name} yang melewati ujung barunya terhapus. Tekan Urungkan untuk mengembalikannya.",
  "site/src/words.Say.no_trunks: No trunks yet": "Belum ada batang",
  "site/src/words.Say.no_trunks_hint: Add a trunk with its length and its girth at each end, and it will be drawn here.": "Tambahkan batang dengan panjang dan keliling kedua ujungnya, lalu gambarnya muncul di sini.",
  "site/src/words.Say.best_cuts_at: Best cuts at steps of": "Potongan terbaik tiap kelipatan",
  "site/src/words.Say.best_cuts_picture: Drawing of the best cuts": "Gambar potongan terbaik",
  "site/src/words.Say.searching: Searching…": "Mencari…",
  "site/src/words.Say.use_these_cuts: Use these cuts": "Pakai potongan ini",
  "site/src/words.Say.best_gains: {price}, which is {gain} more than your cuts.": "{price}, lebih tinggi {gain} daripada potongan Anda.",
  "site/src/words.Say.already_best: Your cuts are as good as any at these steps.": "Potongan Anda sudah sebaik yang terbaik pada kelipatan ini.",
  "site/src/words.Say.better_than_steps: Your cuts beat the best at these steps, which would fetch {price}.": "Potongan Anda mengungguli yang terbaik pada kelipatan ini, yang bernilai {price}.",
  "site/src/words.Say.nothing_sells: No cuts at these steps give a log that the buyer has a price for.": "Pada kelipatan ini tidak ada potongan yang menghasilkan gelondong berharga di tabel pembeli.",
  "site/src/words.Say.best_gains_after_costs: {worth} after costs, which is {gain} more than your cuts.": "{worth} setelah biaya, lebih tinggi {gain} daripada potongan Anda.",
  "site/src/words.Say.better_after_costs: Your cuts beat the best at these steps, which would leave {worth} after costs.": "Potongan Anda mengungguli yang terbaik pada kelipatan ini, yang bernilai {worth} setelah biaya.",
  "site/src/words.Say.nothing_pays: No cuts at these steps would fetch more than they cost to saw, load and haul.": "Pada kelipatan ini tidak ada potongan yang hasilnya melebihi biaya gergaji, muat, dan angkut.",
  "site/src/words.Say.offer_against_logs: The offer against the logs": "Tawaran dibanding nilai gelondong",
  "site/src/words.Say.offer: The offer": "Tawaran borongan",
  "site/src/words.Say.worth_as_marked: {logs, plural, one {Your # log} other {Your # logs}} as marked, {volume}": "{logs, plural, other {# gelondong}} sesuai tanda Anda, {volume}",
  "site/src/words.Say.worth_at_best: With the best cuts": "Dengan potongan terbaik",
  "site/src/words.Say.no_logs_to_compare: There are no priced logs to check an offer against yet.": "Belum ada gelondong berharga untuk dibandingkan dengan tawaran.",
  "site/src/words.Say.no_offer: Type in the offer to check it.": "Ketik tawarannya untuk memeriksanya.",
  "site/src/words.Say.offer_short: The offer is {gap} short. It pays {percent}% of what these logs are worth.": "Tawaran kurang {gap}, hanya {percent}% dari nilai gelondong ini.",
  "site/src/words.Say.offer_exact: The offer is just what these logs are worth.": "Tawaran sama persis dengan nilai gelondong ini.",
  "site/src/words.Say.offer_over: The offer is {gap} more than these logs are worth.": "Tawaran lebih tinggi {gap} daripada nilai gelondong ini.",
  "site/src/words.Say.short_after_costs: The offer is {gap} short. It pays {percent}% of what these logs are worth after costs.": "Tawaran kurang {gap}, hanya {percent}% dari nilai gelondong ini setelah biaya.",
  "site/src/words.Say.exact_after_costs: The offer is just what these logs are worth after costs.": "Tawaran sama persis dengan nilai gelondong ini setelah biaya.",
  "site/src/words.Say.over_after_costs: The offer is {gap} more than these logs are worth after costs.": "Tawaran lebih tinggi {gap} daripada nilai gelondong ini setelah biaya.",
  "site/src/words.Say.unpriced: {pieces, plural, one {# piece has} other {# pieces have}} no price in the table.": "{pieces, plural, other {# bagian}} tidak ada harganya di tabel.",
  "site/src/words.Say.uncut_wood: {length} of wood is still to cut, and isn't counted.": "{length} kayu masih perlu dipotong, dan belum dihitung.",
  "site/src/words.Say.left_behind: {logs, plural, one {# log costs more to load and haul than it fetches, and is left behind.} other {# logs cost more to load and haul than they fetch, and are left behind.}}": "{logs, plural, other {# gelondong}} ditinggal, karena biaya muat dan angkutnya melebihi harganya.",
  "site/src/words.Say.losing_trunks: {trunks, plural, one {# trunk costs more than it fetches.} other {# trunks cost more than they fetch.}}": "{trunks, plural, other {# batang}} biayanya melebihi hasilnya.",
  "site/src/words.Say.better_cuts_add: Better cuts would add {gain}.": "Potongan yang lebih baik menambah {gain}.",
  "site/src/words.Say.use_all_best_cuts: Use the best cuts on every trunk": "Pakai potongan terbaik di semua batang",
  "site/src/words.Say.steps_miss: Steps of {step} cm miss logs of {lengths}, so finer steps may fetch more.": "Kelipatan {step} cm melewatkan gelondong {lengths}, jadi kelipatan yang lebih kecil mungkin lebih untung.",
  "site/src/words.Say.and_last: {others} and {last}": "{others} dan {last}",
  "site/src/words.Say.use_step: Use steps of {step} cm": "Pakai kelipatan {step} cm",
  "site/src/words.Say.pieces: Pieces of this trunk": "Bagian-bagian batang ini",
  "site/src/words.Say.number_column: No.": "No.",
  "site/src/words.Say.span_column: From–to, m": "Dari–sampai, m",
  "site/src/words.Say.sawn_column: Sawn, m": "Asli, m",
  "site/src/words.Say.length_column: Paid, m": "Dibayar, m",
  "site/src/words.Say.mean_column: Mean Ø, cm": "Ø rata-rata, cm",
  "site/src/words.Say.diameter_column: Thin end Ø, cm": "Ø ujung kecil, cm",
  "site/src/words.Say.class_column: Class": "Kelas",
  "site/src/words.Say.grade_column: Grade": "Mutu",
  "site/src/words.Say.volume_column: Volume, m³": "Isi, m³",
  "site/src/words.Say.rate_column: Rp per m³": "Rp per m³",
  "site/src/words.Say.price_column: Price, Rp": "Harga, Rp",
  "site/src/words.Say.no_logs: No piece has a price yet.": "Belum ada bagian yang berharga.",
  "site/src/words.Say.all_left_behind: No log is worth hauling.": "Tidak ada gelondong yang layak diangkut.",
  "site/src/words.Say.too_short: Too short": "Terlalu pendek",
  "site/src/words.Say.too_long: Too long": "Terlalu panjang",
  "site/src/words.Say.between_lengths: Unwanted length": "Panjang tak laku",
  "site/src/words.Say.too_thin: Too thin": "Terlalu kecil",
  "site/src/words.Say.defective: Rejected defect": "Cacat ditolak",
  "site/src/words.Say.no_price: No price": "Tanpa harga",
  "site/src/words.Say.not_worth_hauling: Not worth hauling": "Tak layak angkut",
  "site/src/words.Say.buyer_screen: Buyer's table": "Tabel pembeli",
  "site/src/words.Say.no_prices_yet: The buyer's table has no prices yet.": "Tabel pembeli belum berisi harga.",
  "site/src/words.Say.type_prices: Type them in": "Isi harganya",
  "site/src/words.Say.prices_title: Prices per cubic metre": "Harga per meter kubik",
  "site/src/words.Say.prices_hint: Leave a box blank if the buyer doesn't take such logs.": "Kosongkan kotaknya jika pembeli tidak menerima gelondong seperti itu.",
  "site/src/words.Say.thickness: Thin end diameter": "Diameter ujung kecil",
  "site/src/words.Say.and_up: {size} and up": "{size} ke atas",
  "site/src/words.Say.not_bought: not bought": "tidak dibeli",
  "site/src/words.Say.no_classes: Add a class of thickness to get a row here.": "Tambahkan kelas diameter agar ada baris di sini.",
  "site/src/words.Say.fill_hint: Or set them all to a share of grade A:": "Atau isi semuanya dengan persentase dari mutu A:",
  "site/src/words.Say.share_of_best: Share of the grade A price": "Persentase dari harga mutu A",
  "site/src/words.Say.fill: Fill in": "Isi",
  "site/src/words.Say.classes: Classes of thickness": "Kelas diameter",
  "site/src/words.Say.classes_hint: Each class runs from its own diameter up to the next one.": "Tiap kelas berlaku dari diameternya sampai kelas berikutnya.",
  "site/src/words.Say.from_diameter: From a diameter of": "Mulai diameter",
  "site/src/words.Say.name_of_class: Name of class {number}": "Nama kelas {number}",
  "site/src/words.Say.start_of_class: Least diameter of {name}": "Diameter terkecil {name}",
  "site/src/words.Say.remove_class: Remove class {name}": "Hapus kelas {name}",
  "site/src/words.Say.new_class_name: Name of a new class": "Nama kelas baru",
  "site/src/words.Say.new_class_start: Diameter of a new class": "Diameter kelas baru",
  "site/src/words.Say.add_class: Add this class": "Tambahkan kelas ini",
  "site/src/words.Say.class_taken: Another class already starts at {diameter} cm.": "Sudah ada kelas yang mulai dari {diameter} cm.",
  "site/src/words.Say.bands: Lengths that the buyer accepts": "Panjang yang diterima pembeli",
  "site/src/words.Say.bands_hint: For one exact length, make both ends the same.": "Untuk satu panjang saja, samakan kedua angkanya.",
  "site/src/words.Say.shortest: Shortest": "Terpendek",
  "site/src/words.Say.longest: Longest": "Terpanjang",
  "site/src/words.Say.shortest_of_band: Shortest of band {number}": "Terpendek di rentang {number}",
  "site/src/words.Say.longest_of_band: Longest of band {number}": "Terpanjang di rentang {number}",
  "site/src/words.Say.remove_band: Remove the band {lengths}": "Hapus rentang {lengths}",
  "site/src/words.Say.new_shortest: Shortest of a new band": "Terpendek di rentang baru",
  "site/src/words.Say.new_longest: Longest of a new band": "Terpanjang di rentang baru",
  "site/src/words.Say.add_band: Add this band": "Tambahkan rentang ini",
  "site/src/words.Say.band_backward: The shortest length can't be more than the longest.": "Yang terpendek tidak boleh melebihi yang terpanjang.",
  "site/src/words.Say.band_unreachable: No log can count as {lengths}, since lengths are rounded to {step} cm.": "Tidak ada gelondong yang bisa dihitung {lengths}, karena panjang dibulatkan per {step} cm.",
  "site/src/words.Say.bands_overlap: A length can only be in one band.": "Satu panjang hanya boleh masuk satu rentang.",
  "site/src/words.Say.measuring: How the buyer rounds": "Cara pembeli membulatkan",
  "site/src/words.Say.thinner_end_hint: A log is paid as a cylinder as thick as its thinner end: 0.7854 × diameter² × length.": "Gelondong dibayar sebagai silinder setebal ujung kecilnya: 0,7854 × diameter² × panjang.",
  "site/src/words.Say.mean_hint: A log is paid as a cylinder as thick as the mean of both ends: 0.7854 × mean² × length. Each end's diameter is rounded, and then so is their mean. Its class goes by its thinner end.": "Gelondong dibayar sebagai silinder setebal rata-rata kedua ujungnya: 0,7854 × rata-rata² × panjang. Diameter tiap ujung dibulatkan, lalu rata-ratanya dibulatkan lagi. Kelasnya mengikuti ujung kecilnya.",
  "site/src/words.Say.diameter: Diameter": "Diameter",
  "site/src/words.Say.volume: Volume": "Isi",
  "site/src/words.Say.direction_for: {size}: which way to round": "{size}: arah pembulatan",
  "site/src/words.Say.step_for: {size}: step to round to": "{size}: kelipatan pembulatan",
  "site/src/words.Say.round_down: down to": "ke bawah per",
  "site/src/words.Say.round_to_nearest: to the nearest": "terdekat per",
  "site/src/words.Say.volume_at: Volume is taken at": "Isi dihitung dari",
  "site/src/words.Say.at_thinner_end: the thinner end": "ujung kecil",
  "site/src/words.Say.at_mean: the mean of both ends": "rata-rata kedua ujung",
  "site/src/words.Say.bark: Bark taken off the diameter": "Potongan kulit dari diameter",
  "site/src/words.Say.kerf: Width of a saw cut": "Lebar irisan gergaji",
  "site/src/words.Say.grading: What a defect does to the grade": "Pengaruh cacat pada mutu",
  "site/src/words.Say.grading_hint: A log with no bend or rot is grade A.": "Gelondong tanpa bengkok atau busuk bermutu A.",
  "site/src/words.Say.costs: Your costs": "Biaya Anda",
  "site/src/words.Say.costs_hint: Enter just the costs that the lump sum would spare you.": "Isi hanya biaya yang tidak perlu Anda keluarkan jika menerima tawaran borongan.",
  "site/src/words.Say.felling: Felling": "Tebang",
  "site/src/words.Say.sawing: Sawing": "Gergaji",
  "site/src/words.Say.loading: Loading": "Muat",
  "site/src/words.Say.hauling: Hauling": "Angkut",
  "site/src/words.Say.papers: Papers and other costs": "Surat dan biaya lain",
  "site/src/words.Say.per_trunk: for each trunk": "per batang",
  "site/src/words.Say.per_cut: for each cut": "per potongan",
  "site/src/words.Say.per_log: for each log that's sold": "per gelondong yang dijual",
  "site/src/words.Say.per_cubic_metre: for each m³ that's sold": "per m³ yang dijual",
  "site/src/words.Say.per_sale: once for the sale": "sekali per penjualan",
  "site/src/words.Say.after_costs: after costs": "setelah biaya",
  "site/src/words.Say.log_list: Log list": "Daftar kayu",
  "site/src/words.Say.log_list_title: Teak log list": "Daftar gelondong jati",
  "site/src/words.Say.print: Print": "Cetak",
  "site/src/words.Say.grower: Grower": "Petani",
  "site/src/words.Say.buyer: Buyer": "Pembeli",
  "site/src/words.Say.total_of: {logs, plural, one {# log} other {# logs}}, {volume}": "{logs, plural, other {# gelondong}}, {volume}",
  "site/src/words.Say.less_costs: Less your costs": "Dikurangi biaya Anda",
  "site/src/words.Say.count_of_trunks: {trunks, plural, one {# trunk} other {# trunks}}": "{trunks, plural, other {# batang}}",
  "site/src/words.Say.count_of_cuts: {cuts, plural, one {# cut} other {# cuts}}": "{cuts, plural, other {# potongan}}",
  "site/src/words.Say.count_of_logs: {logs, plural, one {# log} other {# logs}}": "{logs, plural, other {# gelondong}}",
  "site/src/words.Say.one_sale: 1 sale": "1 penjualan",
  "site/src/words.Say.rounded_by_log: Rounded down to the rupiah, log by log.": "Dibulatkan ke bawah ke rupiah, per gelondong.",
  "site/src/words.Say.worth_after_costs: Worth after costs": "Nilai setelah biaya",
  "site/src/words.Say.where_to_cut: Where to cut": "Letak potongan",
  "site/src/words.Say.cut_at: Cut at {places} m from the butt.": "Potong di {places} m dari pangkal.",
  "site/src/words.Say.not_cut: This trunk isn't cut.": "Batang ini tidak dipotong.",
  "site/src/words.Say.new_sale: New sale": "Penjualan baru",
  "site/src/words.Say.new_sale_hint: This clears the trunks and the offer. Undo brings them back, until you leave the page.": "Semua batang dan tawaran akan dihapus. Urungkan bisa mengembalikannya selama halaman ini belum ditinggalkan.",
  "site/src/words.Say.with_new_buyer: With a blank price table": "Dengan tabel harga kosong",
  "site/src/words.Say.with_same_buyer: With the same buyer's table": "Dengan tabel pembeli yang sama",
  "site/src/words.Say.with_example: With the example": "Dengan contoh",
  "site/src/words.Say.example_notice: This sale has made-up prices, as an example.": "Harga dalam penjualan ini hanya contoh rekaan.",
  "site/src/words.Say.start_own_sale: Start my own sale": "Mulai penjualan saya",
  "site/src/words.Say.prices_replaced: I've replaced them all": "Semuanya sudah saya ganti",
  "document: Teak Log Sale Tally": "Hitung Jual Jati",
  "text: Your changes couldn't be saved on this device.": "Perubahan Anda tidak dapat disimpan di perangkat ini.",
  "text: A change wasn't kept, because its item has been closed, replaced or removed.": "Satu perubahan tidak disimpan, karena isinya sudah ditutup, diganti, atau dihapus.",
  "text: Dismiss": "Tutup",
  "text: This isn't valid.": "Isian ini tidak sah.",
  "text: This page has changed, and your text may not have been saved. You had typed: “{text}”": "Halaman ini berubah, dan ketikan Anda mungkin belum tersimpan. Anda mengetik: “{text}”",
  "text: That could be two numbers. Write {whole} or {decimal}.": "Itu bisa berarti dua angka. Tulis {whole} atau {decimal}.",
  "text: Something went wrong.": "Terjadi kesalahan.",
  "text: Notifications": "Pemberitahuan",
  "text: This page did not load fully.": "Halaman ini tidak termuat sepenuhnya.",
  "text: This browser is too old for this page, so parts of it may not work.": "Peramban ini terlalu lama, jadi sebagian halaman mungkin tidak berfungsi.",
  "text: Reload": "Muat ulang",
  "text: (what you haven't saved will be lost)": "(yang belum disimpan akan hilang)"
}
