1 4 883
2 46 621
3 7 482
4 106 1144
5 46 417
6 39 874
7 7 492
8 395 1073
9 1 460
10 11 926
11 167 642
12 159 455
13 49 783
14 1 973
15 52 1343
16 722 1101
17 30 500
18 33 517
19 56 1255
20 575 1008
21 24 489
22 33 570
23 8 960
24 173 879
25 97 524
26 10 1209
27 5 485
28 62 678
29 252 774
30 0 1053
31 5 505
32 316 906
33 21 783
34 13 556
35 66 622
36 234 631
37 83 540
38 18 826
39 19 401
40 280 743
41 11 409
42 8 621
43 6 438
44 65 585
45 18 402
46 2 652
47 13 461
48 88 818
49 33 492
50 51 525
51 159 577
52 428 890
53 83 403
54 11 491
55 21 479
56 798 875
57 23 422
58 1 522
59 102 500
60 271 611
61 27 783
62 7 816
63 59 645
64 447 1216
65 91 416
66 8 689
67 9 1150
68 341 1196
69 21 559
70 12 453
71 2 1115
72 149 1389
73 8 963
74 38 768
75 13 734
76 122 828
77 111 775
78 41 537
79 66 977
80 280 1116
81 39 879
82 21 903
83 27 732
84 82 1312
85 19 538
86 16 528
87 32 694
88 27 1131
89 36 656
90 8 1036
91 15 567
92 259 406
93 8 664
94 4 453
95 28 1356
96 253 461
97 44 1144
98 6 1037
99 79 1023
100 438 859
101 71 421
102 32 1343
103 45 603
104 422 976
105 1 528
106 5 631
107 43 430
108 110 594
109 93 1025
110 33 1344
111 12 1082
112 78 971
113 48 435
114 35 556
115 22 666
116 302 439
117 40 474
118 5 825
119 63 820
120 844 670
121 34 534
122 3 739
123 6 513
124 368 1319
125 32 545
126 29 635
127 52 997
128 256 497
129 32 476
130 20 621
131 4 631
132 426 677
133 30 435
134 45 731
135 17 733
136 753 1319
137 17 713
138 41 856
139 1 912
140 97 632
141 49 516
142 8 1041
143 22 813
144 45 825
145 18 462
146 34 701
147 32 718
148 221 819
149 11 692
150 4 979
151 18 864
152 246 1248
153 17 446
154 6 520
155 86 670
156 246 893
157 27 981
158 16 408
159 3 896
160 86 850
161 41 622
162 10 541
163 328 447
164 125 1054
165 38 441
166 0 823
167 33 814
168 22 591
169 16 451
170 31 693
171 67 546
172 880 776
173 167 477
174 68 630
175 55 714
176 228 1205
177 45 612
178 0 971
179 1 1104
180 4 624
181 49 460
182 57 619
183 43 1005
184 882 1181
185 16 439
186 14 447
187 62 487
188 208 531
189 9 450
190 39 1075
191 106 1197
192 47 756
193 110 721
194 11 1294
195 24 942
196 1117 767
197 27 411
198 7 493
199 5 508
200 58 430
201 22 767
202 6 919
203 65 574
204 26 1097
205 11 973
206 0 1013
207 49 414
208 582 1394
209 51 530
210 15 439
211 42 525
212 91 582
213 84 447
214 3 736
215 7 985
216 63 890
217 44 640
218 114 513
219 2 413
220 626 716
221 8 423
222 17 568
223 34 616
224 389 1343
225 3 496
226 5 805
227 72 532
228 394 810
229 27 429
230 18 830
231 5 1364
232 39 483
233 55 534
234 4 434
235 18 779
236 242 1185
237 41 594
238 2 452
239 37 468
240 318 734
241 38 1143
242 13 742
243 73 666
244 0 733
245 58 823
246 42 654
247 3 1259
248 145 743
249 12 482
250 8 557
251 22 764
252 200 946
253 29 442
254 17 501
255 10 481
256 9 598
257 63 449
258 18 613
259 50 826
260 691 1315
261 0 621
262 0 467
263 3 807
264 49 456
265 230 1271
266 36 408
267 13 520
268 461 566
269 50 446
270 68 415
271 25 893
272 44 585
273 15 891
274 15 629
275 95 485
276 123 812
277 102 498
278 10 522
279 11 568
280 396 1318
281 303 426
282 26 1025
283 98 577
284 168 547
285 51 539
286 5 915
287 9 1324
288 433 543
289 58 850
290 26 440
291 2 522
292 66 1105
293 1 976
294 5 809
295 188 426
296 93 539
297 25 639
298 20 1149
299 35 885
300 120 970
301 3 495
302 0 798
303 6 447
304 900 1129
305 80 632
306 10 431
307 34 475
308 99 753
309 42 1120
310 27 686
311 1 842
312 223 1315
313 99 517
314 27 441
315 7 597
316 986 912
317 77 607
318 78 416
319 137 575
320 288 790
321 6 792
322 19 482
323 53 1308
324 1355 1001
325 95 450
326 54 452
327 16 912
328 314 678
329 225 739
330 56 462
331 37 1350
332 243 890
333 0 667
334 24 714
335 0 1308
336 1087 723
337 10 792
338 46 666
339 17 1224
340 373 1245
341 95 1317
342 8 456
343 2 431
344 7 1316
345 113 1079
346 58 450
347 14 761
348 453 599
349 27 1142
350 31 601
351 13 1218
352 419 1215
353 48 560
354 16 603
355 11 1080
356 259 551
357 9 462
358 7 761
359 16 821
360 690 872
361 35 872
362 18 850
363 52 479
364 543 1056
365 140 541
366 4 608
367 6 775
368 968 638
369 141 400
370 23 457
371 34 656
372 386 803
373 46 715
374 46 1039
375 16 560
376 376 920
377 26 410
378 17 950
379 63 1011
380 50 1144
381 38 471
382 0 427
383 55 588
384 502 1094
385 13 635
386 6 595
387 1 710
388 224 1101
389 99 534
390 15 608
391 49 476
392 213 607
393 24 496
394 0 476
395 87 553
396 542 902
397 27 540
398 4 540
399 82 555
400 227 511
401 11 919
402 132 621
403 57 1248
404 79 662
405 0 495
406 49 753
407 4 422
408 97 967
409 98 567
410 14 693
411 48 887
412 412 973
413 145 745
414 7 732
415 0 570
416 317 575
417 84 492
418 34 424
419 5 936
420 45 668
421 32 860
422 7 407
423 74 714
424 1056 558
425 41 514
426 17 1187
427 109 503
428 390 1223
429 8 793
430 19 420
431 18 447
432 460 630
433 7 672
434 11 1079
435 87 700
436 240 552
437 93 1189
438 38 405
439 25 917
440 72 725
441 1 412
442 21 1386
443 71 613
444 201 1234
445 89 1190
446 10 973
447 40 1153
448 105 426
449 16 1270
450 1 644
451 77 883
452 312 702
453 103 871
454 44 1195
455 12 574
456 341 945
457 99 423
458 11 1321
459 5 521
460 40 530
461 47 745
462 1 786
463 7 504
464 36 658
465 32 435
466 30 684
467 1 425
468 458 806
469 82 639
470 2 682
471 31 911
472 212 1277
473 13 445
474 37 665
475 19 441
476 1023 896
477 165 1160
478 32 1066
479 15 603
480 16 1385
481 10 1167
482 56 473
483 7 597
484 340 490
485 22 427
486 34 745
487 43 601
488 624 599
489 6 475
490 12 911
491 6 610
492 152 679
493 67 476
494 18 419
495 46 662
496 51 1246
497 127 495
498 15 1327
499 18 596
500 6 401
501 71 401
502 5 1037
503 10 483
504 495 610
505 2 445
506 2 551
507 142 433
508 173 1033
509 0 773
510 3 441
511 2 636
512 229 974
513 23 524
514 32 1326
515 22 549
516 55 628
517 50 979
518 64 579
519 35 901
520 18 654
521 21 541
522 0 633
523 54 801
524 597 900
525 213 973
526 9 1213
527 29 555
528 375 1181
529 36 571
530 41 747
531 29 1013
532 1 1275
533 76 412
534 8 882
535 3 630
536 353 877
537 12 547
538 3 927
539 211 667
540 272 508
541 91 449
542 75 522
543 45 695
544 110 663
545 7 463
546 3 716
547 15 1272
548 150 1144
549 9 401
550 41 619
551 39 939
552 168 427
553 27 590
554 14 547
555 24 651
556 563 817
557 1 471
558 23 642
559 16 664
560 245 713
561 36 594
562 44 512
563 80 679
564 212 554
565 6 482
566 9 569
567 57 411
568 355 1244
569 11 528
570 7 435
571 7 743
572 122 1018
573 80 485
574 39 468
575 107 1194
576 115 1202
577 36 401
578 22 1176
579 19 476
580 44 1081
581 115 421
582 25 413
583 8 669
584 478 510
585 92 446
586 30 412
587 26 429
588 259 890
589 3 616
590 0 621
591 17 597
592 427 960
593 36 885
594 16 521
595 11 728
596 721 953
597 23 569
598 2 741
599 96 832
600 298 724
601 57 791
602 15 561
603 123 908
604 63 797
605 56 1037
606 12 614
607 17 696
608 77 1076
609 121 497
610 17 899
611 25 603
612 331 480
613 49 418
614 1 613
615 7 693
616 11 879
617 86 899
618 6 424
619 6 821
620 112 673
621 235 581
622 0 435
623 46 431
624 190 863
625 25 713
626 1 601
627 184 630
628 296 527
629 26 735
630 14 439
631 31 693
632 66 512
633 72 615
634 45 525
635 22 1073
636 512 754
637 48 608
638 0 969
639 3 729
640 199 1306
641 60 437
642 144 456
643 146 942
644 47 895
645 52 401
646 15 435
647 17 416
648 714 787
649 87 542
650 7 427
651 6 1140
652 996 458
653 7 428
654 0 617
655 5 571
656 741 472
657 204 446
658 2 622
659 27 713
660 433 560
661 56 791
662 7 488
663 20 646
664 377 1072
665 95 475
666 8 706
667 15 462
668 29 405
669 62 475
670 73 585
671 120 485
672 203 994
673 89 485
674 13 479
675 21 774
676 207 548
677 11 450
678 0 1321
679 55 610
680 355 911
681 30 672
682 25 577
683 39 1271
684 299 773
685 9 410
686 8 767
687 79 727
688 99 693
689 4 494
690 20 495
691 28 1214
692 9 472
693 149 427
694 22 490
695 26 544
696 265 1090
697 37 497
698 35 1088
699 37 487
700 161 470
701 12 1068
702 3 510
703 11 444
704 286 828
705 62 476
706 2 881
707 228 486
708 36 820
709 16 495
710 6 444
711 0 511
712 349 516
713 53 567
714 22 466
715 157 625
716 252 831
717 90 856
718 3 874
719 20 508
720 527 618
721 12 420
722 22 405
723 63 540
724 515 671
725 36 549
726 40 913
727 21 653
728 665 641
729 114 614
730 104 1246
731 173 661
732 435 581
733 24 417
734 1 492
735 41 900
736 50 501
737 3 447
738 5 619
739 68 614
740 1 455
741 63 436
742 32 404
743 15 827
744 516 1275
745 8 620
746 17 896
747 85 430
748 4 1242
749 28 642
750 55 643
751 27 983
752 1508 829
753 7 976
754 1 519
755 23 695
756 57 402
757 83 445
758 1 804
759 109 1213
760 9 917
761 0 850
762 11 768
763 14 568
764 260 770
765 22 401
766 53 632
767 40 762
768 29 853
769 81 423
770 1 1285
771 8 407
772 156 1383
773 7 482
774 10 509
775 19 515
776 60 670
777 158 402
778 7 679
779 128 869
780 1076 540
781 15 472
782 16 598
783 11 416
784 137 1192
785 33 1024
786 16 653
787 13 707
788 113 527
789 8 406
790 28 413
791 12 453
792 2060 588
793 1 623
794 10 787
795 56 886
796 294 404
797 13 613
798 15 805
799 2 884
800 80 836
801 77 524
802 9 518
803 72 630
804 25 974
805 39 455
806 10 443
807 31 675
808 354 928
809 45 447
810 22 431
811 3 476
812 172 640
813 16 436
814 0 767
815 25 818
816 70 1133
817 261 779
818 8 855
819 76 1144
820 127 623
821 24 783
822 9 792
823 76 530
824 254 802
825 26 485
826 0 421
827 203 658
828 1310 548
829 120 664
830 33 427
831 1 460
832 49 485
833 78 745
834 24 575
835 20 660
836 1680 771
837 6 453
838 0 816
839 24 506
840 592 572
841 54 438
842 9 917
843 23 524
844 134 1332
845 22 1025
846 11 759
847 36 743
848 646 760
849 6 408
850 18 461
851 127 407
852 24 631
853 58 720
854 2 862
855 21 451
856 617 494
857 52 620
858 28 588
859 10 500
860 561 583
861 8 691
862 35 629
863 25 1099
864 455 959
865 71 544
866 31 408
867 1 593
868 180 1211
869 63 879
870 1 751
871 56 598
872 3 524
873 0 445
874 4 524
875 9 758
876 465 527
877 10 783
878 25 426
879 57 1146
880 290 1255
881 77 440
882 14 418
883 48 608
884 14 656
885 44 432
886 27 972
887 62 654
888 581 1078
889 59 1163
890 25 403
891 124 901
892 506 991
893 10 1160
894 41 698
895 28 564
896 0 984
897 25 615
898 9 956
899 37 504
900 72 1081
901 22 514
902 11 602
903 17 896
904 216 601
905 45 872
906 8 594
907 84 641
908 55 513
909 26 622
910 20 405
911 9 1236
912 710 413
913 154 828
914 18 667
915 65 456
916 142 1357
917 4 639
918 51 1032
919 72 951
920 1408 648
921 100 490
922 12 502
923 44 463
924 72 475
925 1 930
926 4 776
927 96 506
928 16 594
929 11 1322
930 12 804
931 2 463
932 77 595
933 57 432
934 18 907
935 4 731
936 76 570
937 65 864
938 13 1048
939 191 916
940 33 1317
941 21 775
942 2 482
943 27 851
944 21 1182
945 131 509
946 40 415
947 6 519
948 668 1104
949 15 404
950 5 469
951 12 462
952 542 829
953 25 632
954 24 596
955 52 1268
956 337 841
957 123 446
958 68 604
959 6 668
960 33 527
961 21 594
962 10 740
963 57 663
964 399 670
965 53 654
966 28 470
967 23 967
968 295 596
969 37 450
970 11 1254
971 71 800
972 195 732
973 33 883
974 3 535
975 67 411
976 143 720
977 27 668
978 21 469
979 49 429
980 828 591
981 57 403
982 0 484
983 0 590
984 140 613
985 5 666
986 24 1098
987 50 569
988 209 1023
989 51 1143
990 47 605
991 1 541
992 3 660
993 172 747
994 2 432
995 52 1066
996 471 569
997 97 710
998 34 663
999 25 570
